import test_tabs { BrowserTab, css, open_tab, wait }
import ../page_tests/player {
  add_caller, bill_lines, bills, cards, choose_caller, felt_minutes, forget_calls, in_another_tab,
  in_phone_book, play_coins, pooled, start_call, total, who_is_calling,
}

with test_tabs

const one_call = "From 1 call saved in this browser."

test "each caller has their own findings, and forgets only their own" {
  tab = open_tab("/")
  start_call(tab)
  play_coins(tab, [90; 9])
  tab.click("Make another call")
  my_cards = cards(tab)
  expect my_cards[0] > 0
  add_caller(tab, " Sam ")
  tab.reload()
  start_call(tab)
  play_coins(tab, [60; 9])
  tab.click("All your calls")
  expect tab.texts(css(".whose, .stopwatch")) == ["Caller: Sam", "100 s", "100 s", "100 s"]
  expect tab.is_visible(one_call)
  forget_calls(tab)
  tab.click("Make another call")
  expect who_is_calling(tab) == "Sam" and pooled(tab).is_empty() and bills(tab).is_empty()
  expect cards(tab) == [0, 0, 0]
  choose_caller(tab, "Me")
  expect cards(tab) == my_cards
  expect pooled(tab) == ["Me", "67 s", "67 s", "67 s", one_call]
  expect bills(tab) == ["Aunt Dot Mar 1, 2027 Well timed 9 of 9"]
}

test "a yes forgets the caller who was asked about, even if another tab chooses someone else" {
  tab = open_tab("/")
  start_call(tab)
  play_coins(tab, [90; 9])
  add_caller(tab, "Sam")
  start_call(tab)
  play_coins(tab, [60])
  tab.reload()
  tab.click("See your inner clock so far")
  tab.click("Forget my calls")
  other = open_tab("/")
  choose_caller(other, "Me")
  expect tab.is_visible("Forget all the calls made by “Sam”?")
  tab.click("Forget")
  expect pooled(other) == ["Me", "67 s", "67 s", "67 s", one_call]
  choose_caller(other, "Sam")
  expect pooled(other).is_empty()
}

// Sam leaves during the fourth coin to do something in a second tab, and then plays the call out.
fn interrupted_call(meanwhile: fn(BrowserTab)) -> (BrowserTab, BrowserTab) {
  tab = open_tab("/")
  add_caller(tab, "Sam")
  start_call(tab)
  play_coins(tab, [90; 3])
  wait(3s)
  other = in_another_tab(tab, it => in_phone_book(it, () => meanwhile(it)))
  tab.press("space")
  play_coins(tab, [90; 6])
  expect bill_lines(tab).size == 10
  expect total(tab, "Well timed") == "9 of 9"
  (tab, other)
}

test "a call and its bill's screen stay with whoever dialled" {
  (tab, other) = interrupted_call(it => {
    it.click("Rename Sam")
    it.type("New name for Sam", "Samantha")
    it.click("Save")
    it.click("Call as Me")
  })

  expect not tab.screen().contains("wasn’t saved")
  tab.click("All your calls")
  expect tab.texts(css(".whose")) == ["Caller: Samantha"] and tab.is_visible(one_call)
  tab.click("Your bills")
  expect tab.texts(css(".whose, .calls tbody tr"))
    == ["Caller: Samantha", "Aunt Dot Mar 1, 2027 Well timed 9 of 9"]
  expect who_is_calling(other) == "Me" and pooled(other).is_empty() and bills(other).is_empty()
}

test "a removed caller's call ends in a bill that isn't saved, even for a namesake" {
  (tab, other) = interrupted_call(it => {
    it.click("Remove Sam")
    it.click("Remove")
    it.type("New caller", "Sam")
    it.click("Add")
  })

  expect tab.has_text(css(".receipt"), "wasn’t saved") and not tab.is_visible("All your calls")
  expect felt_minutes(tab) == ["67 s", "67 s", "67 s"]
  for name in ["Sam", "Me"] {
    choose_caller(other, name)
    expect pooled(other).is_empty() and bills(other).is_empty() and cards(other) == [0, 0, 0]
  }
}

test "two callers whose coins take turns in two tabs each get their own call" {
  tab = open_tab("/")
  start_call(tab)
  other = open_tab("/")
  add_caller(other, "Sam")
  start_call(other)
  for _ in 0..9 {
    wait(2s)
    for each_tab in [tab, other] { each_tab.press("space") }
  }

  for (each_tab, name) in [(tab, "Me"), (other, "Sam")] {
    own = each_tab.name_of(css(".spread"))
    each_tab.click("All your calls")
    expect each_tab.texts(css(".whose strong")) == [name] and each_tab.is_visible(one_call)
    expect each_tab.name_of(css(".spread")) == own
  }
}

test "a call that another tab forgets is kept whole from its next reading" {
  tab = open_tab("/")
  start_call(tab)
  play_coins(tab, [90, 90])
  other = in_another_tab(tab, forget_calls)
  tab.press("space")
  expect bills(other).is_empty()
  play_coins(tab, [50])
  expect bills(other) == ["Aunt Dot Unfinished Mar 1, 2027 Well timed 2 of 3"]
}
