import test_tabs { BrowserTab, TabStorageArea, css, open_tab, wait }
import ./page_tests/past_saves {
  as_saved_before_phone_book, damaged_before_phone_book, expect_anns_call, open_tab_on,
  saved_before_crash_copy, saved_book, saved_text, saved_times, store_text,
}
import ./page_tests/player {
  add_caller, bills, caller_names, cards, choose_caller, dial, felt_minutes, forget_calls,
  get_cut_off, leave_tab, play_coins, seconds_bought, start_call, uneven_call, who_is_calling,
}
import ./rules/purse { Activity }

with test_tabs

test "the bill still comes if the storage is damaged or full" {
  tab = open_tab("/")
  start_call(tab)
  store_text(tab, damaged_before_phone_book)
  tab.set_storage_full(each(false, true))
  play_coins(tab, uneven_call)
  expect felt_minutes(tab) == ["75 s", "63 s", "100 s"]
  tab.click("All your calls")
  expect tab.count(css(".spread circle")) == 9
}

test "a hint becomes a pattern when a call from before the phone book agrees with it" {
  tab = open_tab("/")
  start_call(tab)
  readings = Activity.all.flat_map(activity => {
    List.filled(3, Reading {
      activity,
      felt_ms: 10_000,
      real_ms: [8000, 9500, 6000][Int(activity)],
    })
  })

  store_text(tab, as_saved_before_phone_book([readings]))
  play_coins(tab, uneven_call)
  expect tab.has_text(css(".caveat"), "only a hint")
  tab.click("All your calls")
  expect tab.has_text(css(".caveat"), "unlikely to be chance")
}

type Move = press_soon | press_late | be_cut_off | look_away | hang_up | reload | close

test "however calls go and end, each measured coin is saved at once, and only once" {
  set_time_limit(120s)
  moves: List<Move> = [:press_late, each(Move.all), each(Move.all), :press_soon]
  var tab = open_tab("/"), calls: List<List<(Int, Int)>> = [[]]
  start_call(tab)
  for move in moves {
    paid_ms = 1000 * seconds_bought(tab)
    match move {
      :press_soon | :press_late => {
        real_ms = if move == :press_late { 2000 } else { 1000 }
        wait(1ms * real_ms)
        calls[calls.size - 1].push((paid_ms, real_ms))
      }
      :be_cut_off => {
        get_cut_off(tab, "2 s")
        calls[calls.size - 1].push((paid_ms - 2000, paid_ms))
      }
      :look_away => leave_tab(tab)
      :hang_up => tab.click("Hang up")
      :reload => tab.reload()
      :close => {
        tab.close()
        tab = open_tab("/")
      }
    }

    if move is :hang_up | :reload | :close {
      dial(tab)
      calls.push([])
    }

    tab.press("space")
    expect saved_times(tab) == calls.filter(call => not call.is_empty())
  }
}

test "full storage doesn't interrupt a call, which is saved whole if room is found" {
  tab = open_tab("/")
  start_call(tab)
  play_coins(tab, uneven_call[..2])
  tab.set_storage_full(true)
  play_coins(tab, uneven_call[2..5])
  expect not tab.screen().contains("couldn")

  stays_full = each(false, true)
  tab.set_storage_full(stays_full)
  play_coins(tab, uneven_call[5..])
  expect tab.screen().contains("couldn") == stays_full
  expect saved_times(tab).map(call => call.size) == [if stays_full { 2 } else { 9 }]
}

test "a player is told if their calls couldn't be forgotten" {
  tab = open_tab("/")
  start_call(tab)
  play_coins(tab, [50])
  tab.reload()
  tab.click("See your inner clock so far")
  tab.set_storage_full(true)
  forget_calls(tab)
  expect saved_times(tab).size == 1 and tab.has_text(css("dialog"), "couldn’t save")
}

test "a call is saved unfinished up to its last reading, and whole once it has its bill" {
  tab = open_tab("/")
  start_call(tab)
  play_coins(tab, [90, 50])
  leave_tab(tab)
  is_finished = each(false, true)
  if is_finished { tab.click("Hang up") }
  tab.reload()

  caller = saved_book(tab).chosen()
  [:billed(call)] = caller.calls else panic("one call should have been saved")
  expect caller.name == "Me" and call.bill.is_finished == is_finished
  expect call.bill.charges.map(it => it.used_ms)
    == if is_finished { [13_500, 10_000, 0] } else { [13_500, 10_000] }
}

test "a book from before the crash copy carries over, and what's forgotten of it stays gone" {
  tab = open_tab_on(saved_before_crash_copy)
  expect_anns_call(tab)
  choose_caller(tab, "Me")
  choose_caller(tab, "Ann")
  expect saved_text(tab) == saved_before_crash_copy

  forget_calls(tab)
  tab.reload()
  expect who_is_calling(tab) == "Ann" and cards(tab) == [0, 0, 0] and bills(tab) == []
  for area in [TabStorageArea.local, :unsent] {
    expect tab.stored_keys(area).all(key => not (tab.stored(area, key) else "").contains("14250"))
  }

  choose_caller(tab, "Me")
  expect cards(tab) == [2, 0, 0]
    and bills(tab) == [
      "Uncle Monty Unfinished Feb 2, 2027 Well timed 1 of 1",
      "Aunt Dot Feb 1, 2027 Well timed 1 of 2",
    ]
}

test "a book from before the crash copy is left alone until a change to it has been saved" {
  tab = open_tab_on(saved_before_crash_copy)

  // A copy made now could replace one that's on its way back.
  expect tab.stored_keys(:unsent) == []
  tab.set_storage_full(true)
  add_caller(tab, "Sam")
  expect saved_text(tab) == saved_before_crash_copy
  tab.set_storage_full(false)
  tab.reload()
  expect_anns_call(tab)
}

test "two tabs that open on a book from before the crash copy each keep the other's changes" {
  tabs = [open_tab_on(saved_before_crash_copy), open_tab("/")]
  add_caller(tabs[0], "Bo")
  add_caller(tabs[1], "Cy")
  for tab in tabs {
    choose_caller(tab, "Ann")
    expect_anns_call(tab)
    tab.click("Phone book")
    expect caller_names(tab) == ["Me", "Ann", "Bo", "Cy"]
  }
}

const fresh_start = "The saved phone book couldn't be read, so this is a new one."

test "a book that's cut short is said to be unreadable, until a new one is saved" {
  damaged = saved_before_crash_copy.first_bytes(saved_before_crash_copy.size - 3)
  tab = open_tab_on(damaged)
  expect tab.is_visible(fresh_start) and who_is_calling(tab) == "Me"
  tab.reload()
  expect tab.is_visible(fresh_start)
  add_caller(tab, "Ann")
  expect not tab.is_visible(fresh_start)
  tab.reload()
  expect not tab.is_visible(fresh_start) and who_is_calling(tab) == "Ann"
  expect tab.stored(:local, "account.unread") == damaged
}

// Text that's cut off at any point, isn't a book, or breaks one of the book's rules.
fn damaged_books() -> List<Text> {
  List.filled_by(
    12,
    part => Text(saved_before_crash_copy.first_bytes(part * saved_before_crash_copy.size / 12)),
  )
    + [
      "null",
      "[]",
      saved_before_crash_copy.replace(`"chosen_id":1`, `"chosen_id":7`),
      saved_before_crash_copy.replace(`"wasted_ms":750`, `"wasted_ms":751`),
      saved_before_crash_copy.replace(`"monty"`, `"minty"`),
      saved_before_crash_copy.replace("stet_version", "stet_versiom"),
      damaged_before_phone_book,
    ]
}

test "however a book is damaged, the page says so until a save works, and sets the text aside" {
  set_time_limit(120s)
  damaged = each(damaged_books())
  tab = open_tab_on(damaged)
  expect tab.is_visible(fresh_start)
  tab.set_storage_full(true)
  add_caller(tab, "Ann")
  expect tab.is_visible(fresh_start) and saved_text(tab) == damaged

  tab.set_storage_full(false)
  start_call(tab)
  play_coins(tab, [90])
  tab.click("Hang up")
  tab.click("Make another call")
  expect not tab.is_visible(fresh_start) and bills(tab).size == 1
  expect tab.stored(:local, "account.unread") == damaged
}

test "a browser with nothing saved, or a book that can be read, isn't told of a damaged one" {
  tab = match each(0..3) {
    0 => open_tab("/")
    1 => open_tab_on(as_saved_before_phone_book([]))
    else => open_tab_on(saved_before_crash_copy)
  }

  expect not tab.is_visible(fresh_start)
  tab.set_storage_full(each(false, true))
  add_caller(tab, "Sam")
  expect not tab.is_visible(fresh_start)
  tab.reload()
  expect not tab.is_visible(fresh_start)
}

test "what a page from before the crash copy saves carries over, even after this one has saved" {
  tab = open_tab("/")
  add_caller(tab, "Sam")
  store_text(tab, saved_before_crash_copy, is_heard: each(false, true))
  tab.reload()
  expect_anns_call(tab)
}

// Takes steps, and then undoes their saves as a crash would. Stet puts back just those in :unsent,
// either before the page has started or after.
fn crash_after(tab: BrowserTab, steps: fn()) {
  on_disk = Map.of(tab.stored_keys(:local), key => (key, tab.stored(:local, key)))
  steps()
  copies = tab.stored_keys(:unsent).map(key => (key, tab.stored(:unsent, key)))
  for key in tab.stored_keys(:local) {
    tab.store(:local, key, on_disk.get(key) else none, is_heard: false)
  }

  is_late = each(false, true)
  if is_late {
    for (key, _) in copies { tab.store(:unsent, key, none, is_heard: false) }
  }

  tab.reload()
  if is_late {
    for (key, text) in copies { tab.store(:unsent, key, text) }
  }
}

test "a change comes back after a crash, and so does one after that" {
  tab = open_tab_on(saved_before_crash_copy)
  crash_after(tab, () => {
    for name in ["Bo", "Cy"] { add_caller(tab, name) }
  })

  expect who_is_calling(tab) == "Cy"
  crash_after(tab, () => choose_caller(tab, "Ann"))
  expect_anns_call(tab)
}

test "a damaged book is still set aside if a crash undoes the new one's first save" {
  tab = open_tab_on("\{")
  crash_after(tab, () => add_caller(tab, "Ann"))
  expect who_is_calling(tab) == "Ann" and not tab.is_visible(fresh_start)
  expect tab.stored(:local, "account.unread") == "\{"
}

test "a page that still has its book doesn't call it a new one when the saved text is damaged" {
  tab = open_tab_on(saved_before_crash_copy)
  store_text(tab, "\{")
  expect who_is_calling(tab) == "Ann" and not tab.is_visible(fresh_start)
}

// Other pages read and write these too, so neither the keys nor the form of their texts can change.
test "a save writes the book, its count and its copy under their own keys, and nothing else" {
  tab = open_tab("/")
  add_caller(tab, "Sam")
  text = `{"stet_version":2,"book":{"callers":[{"id":0,"name":"Me","calls":[],"gossip":[]},`
    + `{"id":1,"name":"Sam","calls":[],"gossip":[]}],"chosen_id":1,"next_id":2}}`
  expect tab.stored_keys(:local) == ["account", "account.saves"]
  expect tab.stored_keys(:unsent) == ["account.copy"]
  expect saved_text(tab) == text and tab.stored(:local, "account.saves") == "1"
  expect tab.stored(:unsent, "account.copy") == "1 {text}"
}

test "a damaged book is still reported if there's no room to put back its copy" {
  tab = open_tab_on("\{")
  tab.store(:unsent, "account.copy", "1 {saved_before_crash_copy}", is_heard: false)
  tab.set_storage_full(true)
  tab.reload()
  expect tab.is_visible(fresh_start)
  tab.set_storage_full(false)
  tab.reload()
  expect not tab.is_visible(fresh_start)
  expect_anns_call(tab)
}
