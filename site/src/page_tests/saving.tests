// What's saved and when, and what the player is told if it can't be.
import test_tabs { css, open_tab, wait }
import ./past_saves { damaged_before_phone_book, saved_book, saved_text, saved_times, store_text }
import ./player {
  add_caller, dial, felt_minutes, forget_calls, get_cut_off, leave_tab, play_coins, seconds_bought,
  start_call, uneven_call,
}

with test_tabs

// Other pages read and write these too, so neither the keys nor the form of their texts can change.
test "a save writes the book, its count and its copy under their own keys, and nothing else" {
  tab = open_tab("/")
  add_caller(tab, "Sam")
  text = `{"stet_version":2,"book":{"callers":[{"id":0,"name":"Me","calls":[],"gossip":[]},`
    + `{"id":1,"name":"Sam","calls":[],"gossip":[]}],"chosen_id":1,"next_id":2}}`
  expect tab.stored_keys(:local) == ["account", "account.saves"]
  expect tab.stored_keys(:unsent) == ["account.copy"]
  expect saved_text(tab) == text and tab.stored(:local, "account.saves") == "1"
  expect tab.stored(:unsent, "account.copy") == "1 {text}"
}

type Move = press_soon | press_late | be_cut_off | leave | hang_up | reload | close

test "however calls go and end, each measured coin is saved at once, and only once" {
  set_time_limit(120s)
  moves: List<Move> = [:press_late, each(Move.all), each(Move.all), :press_soon]
  var tab = open_tab("/"), calls: List<List<(Int, Int)>> = [[]]
  start_call(tab)
  for move in moves {
    paid_ms = 1000 * seconds_bought(tab)
    match move {
      :press_soon | :press_late => {
        real_ms = if move == :press_late { 2000 } else { 1000 }
        wait(1ms * real_ms)
        calls[calls.size - 1].push((paid_ms, real_ms))
      }
      :be_cut_off => {
        get_cut_off(tab, "2 s")
        calls[calls.size - 1].push((paid_ms - 2000, paid_ms))
      }
      :leave => leave_tab(tab)
      :hang_up => tab.click("Hang up")
      :reload => tab.reload()
      :close => {
        tab.close()
        tab = open_tab("/")
      }
    }

    if move is :hang_up | :reload | :close {
      dial(tab)
      calls.push([])
    }

    tab.press("space")
    expect saved_times(tab) == calls.filter(call => not call.is_empty())
  }
}

test "a call is saved unfinished up to its last reading, and whole once it has its bill" {
  tab = open_tab("/")
  start_call(tab)
  play_coins(tab, [90, 50])
  leave_tab(tab)
  is_finished = each(false, true)
  if is_finished { tab.click("Hang up") }
  tab.reload()

  caller = saved_book(tab).chosen()
  [:billed(call)] = caller.calls else panic("one call should have been saved")
  expect caller.name == "Me" and call.bill.is_finished == is_finished
  expect call.bill.charges.map(it => it.used_ms)
    == if is_finished { [13_500, 10_000, 0] } else { [13_500, 10_000] }
}

test "full storage doesn't interrupt a call, which is saved whole if room is found" {
  tab = open_tab("/")
  start_call(tab)
  play_coins(tab, uneven_call[..2])
  tab.set_storage_full(true)
  play_coins(tab, uneven_call[2..5])
  expect not tab.screen().contains("couldn")

  stays_full = each(false, true)
  tab.set_storage_full(stays_full)
  play_coins(tab, uneven_call[5..])
  expect tab.screen().contains("couldn") == stays_full
  expect saved_times(tab).map(call => call.size) == [if stays_full { 2 } else { 9 }]
}

test "the bill still comes if the storage is damaged or full" {
  tab = open_tab("/")
  start_call(tab)
  store_text(tab, damaged_before_phone_book)
  tab.set_storage_full(each(false, true))
  play_coins(tab, uneven_call)
  expect felt_minutes(tab) == ["75 s", "63 s", "100 s"]
  tab.click("All your calls")
  expect tab.count(css(".spread circle")) == 9
}

test "a player is told if their calls couldn't be forgotten" {
  tab = open_tab("/")
  start_call(tab)
  play_coins(tab, [50])
  tab.reload()
  tab.click("See your inner clock so far")
  tab.set_storage_full(true)
  forget_calls(tab)
  expect saved_times(tab).size == 1 and tab.has_text(css("dialog"), "couldn’t save")
}

test "a player is told if a caller couldn't be saved" {
  tab = open_tab("/")
  tab.set_storage_full(true)
  tab.click("Phone book")
  tab.type("New caller", "Sam")
  tab.press("enter")
  expect tab.has_text(css("dialog"), "couldn’t save")
}
