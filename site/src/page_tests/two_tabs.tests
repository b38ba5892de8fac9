// Two tabs keep each other's changes, and a call stays with whoever dialled.
import test_tabs { BrowserTab, css, open_tab, role, wait }
import ./past_saves { saved_times }
import ./player {
  add_caller, bill_lines, bills, caller_names, cards, choose_caller, felt_minutes, forget_calls,
  in_another_tab, in_phone_book, one_call, play_coins, pooled, seconds_bought, start_call, total,
  who_is_calling,
}

with test_tabs

test "two tabs that are open together each add their call once" {
  other = open_tab("/")
  tab = open_tab("/")
  start_call(tab)
  play_coins(tab, [50, 50, 50])
  start_call(other, "Uncle Monty")
  play_coins(other, [50, 50, 50])
  for each_tab in [tab, other] { each_tab.click("Hang up") }
  for each_tab in [tab, other] {
    each_tab.click("All your calls")
    expect each_tab.is_visible("From 2 calls saved in this browser.")
    expect each_tab.texts(css(".findings li p")) == ["2 of 3", "2 of 3", "2 of 3"]
  }
}

test "calls in two tabs stay apart when their coins take turns" {
  tabs = [open_tab("/"), open_tab("/")]
  start_call(tabs[0])
  start_call(tabs[1], "Uncle Monty")
  var times: List<List<(Int, Int)>> = [[], []]
  for _ in 0..3 {
    wait(1s)
    for i, tab in tabs {
      times[i].push((1000 * seconds_bought(tab), 1000))
      tab.press("space")
    }
  }

  expect saved_times(tabs[0]) == times
}

test "two callers whose coins take turns in two tabs each get their own call" {
  tab = open_tab("/")
  start_call(tab)
  other = open_tab("/")
  add_caller(other, "Sam")
  start_call(other)
  for _ in 0..9 {
    wait(2s)
    for each_tab in [tab, other] { each_tab.press("space") }
  }

  for (each_tab, name) in [(tab, "Me"), (other, "Sam")] {
    own = each_tab.name_of(css(".spread"))
    each_tab.click("All your calls")
    expect each_tab.texts(css(".whose strong")) == [name] and each_tab.is_visible(one_call)
    expect each_tab.name_of(css(".spread")) == own
  }
}

// Sam leaves during the fourth coin to do something in a second tab, and then plays the call out.
fn interrupted_call(meanwhile: fn(BrowserTab)) -> (BrowserTab, BrowserTab) {
  tab = open_tab("/")
  add_caller(tab, "Sam")
  start_call(tab)
  play_coins(tab, [90; 3])
  wait(3s)
  other = in_another_tab(tab, it => in_phone_book(it, () => meanwhile(it)))
  tab.press("space")
  play_coins(tab, [90; 6])
  expect bill_lines(tab).size == 10
  expect total(tab, "Well timed") == "9 of 9"
  (tab, other)
}

test "a call and its bill's screen stay with whoever dialled" {
  (tab, other) = interrupted_call(it => {
    it.click("Rename Sam")
    it.type("New name for Sam", "Samantha")
    it.click("Save")
    it.click("Call as Me")
  })

  expect not tab.screen().contains("wasn’t saved")
  tab.click("All your calls")
  expect tab.texts(css(".whose")) == ["Caller: Samantha"] and tab.is_visible(one_call)
  tab.click("Your bills")
  expect tab.texts(css(".whose, .calls tbody tr"))
    == ["Caller: Samantha", "Aunt Dot Mar 1, 2027 Well timed 9 of 9"]
  expect who_is_calling(other) == "Me" and pooled(other).is_empty() and bills(other).is_empty()
}

test "a removed caller's call ends in a bill that isn't saved, even for a namesake" {
  (tab, other) = interrupted_call(it => {
    it.click("Remove Sam")
    it.click("Remove")
    it.type("New caller", "Sam")
    it.click("Add")
  })

  expect tab.has_text(css(".receipt"), "wasn’t saved") and not tab.is_visible("All your calls")
  expect felt_minutes(tab) == ["67 s", "67 s", "67 s"]
  for name in ["Sam", "Me"] {
    choose_caller(other, name)
    expect pooled(other).is_empty() and bills(other).is_empty() and cards(other) == [0, 0, 0]
  }
}

test "a call that another tab forgets is kept whole from its next reading" {
  tab = open_tab("/")
  start_call(tab)
  play_coins(tab, [90, 90])
  other = in_another_tab(tab, forget_calls)
  tab.press("space")
  expect bills(other).is_empty()
  play_coins(tab, [50])
  expect bills(other) == ["Aunt Dot Unfinished Mar 1, 2027 Well timed 2 of 3"]
}

test "a yes forgets the caller who was asked about, even if another tab chooses someone else" {
  tab = open_tab("/")
  start_call(tab)
  play_coins(tab, [90; 9])
  add_caller(tab, "Sam")
  start_call(tab)
  play_coins(tab, [60])
  tab.reload()
  tab.click("See your inner clock so far")
  tab.click("Forget my calls")
  other = open_tab("/")
  choose_caller(other, "Me")
  expect tab.is_visible("Forget all the calls made by “Sam”?")
  tab.click("Forget")
  expect pooled(other) == ["Me", "67 s", "67 s", "67 s", one_call]
  choose_caller(other, "Sam")
  expect pooled(other).is_empty()
}

test "two tabs can't remove the last two callers between them" {
  (tab, other) = (open_tab("/"), open_tab("/"))
  add_caller(tab, "Sam")
  for (each_tab, name) in [(tab, "Me"), (other, "Sam")] {
    each_tab.click("Phone book")
    each_tab.click("Remove {name}")
  }

  for each_tab in [tab, other] { each_tab.click("Remove") }
  expect caller_names(tab) == ["Sam"] and caller_names(other) == ["Sam"]
  expect other.texts(role(:alert)) == ["The only caller can’t be removed."]
}
