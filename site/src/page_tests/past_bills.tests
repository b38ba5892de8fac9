// "Your bills": its list, its chart, and the bills that open from it.
import test_tabs { BrowserTab, becomes_true, css, open_blank_tab, open_tab, wait }
import ./past_saves { open_tab_on, saved_before_phone_book }
import ./player {
  bill_lines, bills, dial, last_said, leave_tab, let_coin_run_out, listed_calls, open_bill,
  play_coins, reopen_bill, seconds_bought, start_call, today, total, totals, void_coins,
  wait_for_replies,
}
import ../talk/relatives { Relative }

with test_tabs

fn bill_and_findings(tab: BrowserTab) -> List<Text> { tab.texts(css(".receipt, .findings")) }

test "a caller with no calls is told how to get a bill" {
  tab = open_tab("/")
  tab.click("Your bills")
  expect tab.has_text(css("dialog"), "No bills yet.")
}

test "a whole call is listed after a reload, and opens as it first showed" {
  tab = open_tab("/")
  start_call(tab)
  play_coins(tab, [90; 9])
  first_shown = bill_and_findings(tab)
  reopen_bill(tab)
  expect listed_calls(tab) == ["Aunt Dot {today} Well timed 9 of 9"]
  expect tab.count(css(".shares")) == 0
  expect bill_and_findings(tab) == first_shown and bill_lines(tab).size == 9
  expect totals(tab)[..3] == ["Used 121.500 s", "Wasted 13.500 s", "Total paid 135.000 s"]
}

test "a reopened bill has its right answers, and the coins after its last reading" {
  tab = open_tab("/")
  start_call(tab)
  for _ in 0..5 {
    for _ in 1..seconds_bought(tab) {
      wait(1001ms)
      tab.press("2")
    }

    tab.press("space")
  }

  for _ in 0..seconds_bought(tab) {
    tab.press("2")
    wait(1s)
  }

  tab.click("3 s")
  tab.press("space")
  void_coins(tab, 1)
  wait(each(2s, 30s))
  tab.click("Hang up")
  first_shown = bill_and_findings(tab)
  expect first_shown[0].contains("Right answers") and bill_lines(tab).size == 8

  start_call(tab, "Uncle Monty")
  play_coins(tab, [50])
  reopen_bill(tab, row: 2)
  expect bill_and_findings(tab) == first_shown
}

test "a reopened bill of two pages has all its lines, and the totals of them all" {
  tab = open_tab("/")
  start_call(tab)
  void_coins(tab, 27)
  play_coins(tab, [90; 9])
  reopen_bill(tab)
  expect bill_lines(tab).size == 25
  tab.click("Next page")
  expect bill_lines(tab).size == 11
  expect total(tab, "Wasted") == "418.500 s" and total(tab, "Total paid") == "540.000 s"
  expect total(tab, "Well timed") == "9 of 9"
}

test "a reloaded call is unfinished, and one with no reading isn't listed" {
  tab = open_tab("/")
  start_call(tab)
  play_coins(tab, [90, 90])
  wait(3s)
  reopen_bill(tab)
  listed: List<Text> = ["Aunt Dot Unfinished {today} Well timed 2 of 2"]
  expect listed_calls(tab) == listed
  expect tab.has_text(css(".receipt"), "Unfinished") and bill_lines(tab).size == 2
  expect totals(tab)[..3] == ["Used 31.500 s", "Wasted 3.500 s", "Total paid 35.000 s"]
  expect total(tab, "Costliest talk") is none and tab.is_visible("It’s too soon to compare.")

  tab.click("Back to your bills")
  tab.click("Close")
  start_call(tab)
  wait(3s)
  tab.click("Hang up")
  tab.click("Your bills")
  expect bill_lines(tab).size == 1 and listed_calls(tab) == listed
}

test "a reload while the operator asks about the last coin leaves a bill of the other eight" {
  tab = open_tab("/")
  start_call(tab)
  play_coins(tab, [90; 8])
  let_coin_run_out(tab)
  expect tab.is_visible("The line has gone dead.")
  reopen_bill(tab)
  expect listed_calls(tab) == ["Aunt Dot Unfinished {today} Well timed 8 of 8"]
  expect bill_lines(tab).size == 8 and tab.is_visible("It’s too soon to compare.")
}

test "an unfinished bill leaves out the answers since its last reading, which its end brings in" {
  tab = open_tab("/")
  start_call(tab)
  play_coins(tab, [90])
  var right = 0, wrong = 0
  while right + wrong == 0 {
    _ = wait_for_replies(tab)
    tab.press("1")
    expect becomes_true(9s, () => tab.count(css(".from-caller:last-child")) == 0)
    verdict = last_said(tab)
    if Relative.dot.manner().praise.has(verdict) { right += 1 }
    if verdict.contains("You mean") { wrong += 1 }
  }

  other = open_tab("/")
  other.click("Your bills")
  open_bill(other, 1)
  expect bill_lines(other) == ["1. Gossip well timed 15.000 1.500 13.500 15.000"]
  expect total(other, "Right answers") is none

  tab.click("Hang up")
  reopen_bill(other)
  for each_tab in [tab, other] {
    expect each_tab.texts(css(".summary b")) == ["1. Gossip", "2. Questions"]
    expect totals(each_tab).last() == "Right answers {right} of {right + wrong}"
  }
}

test "a call is dated by its first reading, in the player's own time zone" {
  tab = open_blank_tab()
  tab.set_time_zone("Pacific/Honolulu")
  tab.visit("/")
  start_call(tab)
  play_coins(tab, [90])
  leave_tab(tab, away_for: 48h)
  tab.press("space")
  play_coins(tab, [50])
  tab.click("Hang up")
  tab.click("Make another call")
  expect bills(tab) == ["Aunt Dot Feb 28, 2027 Well timed 1 of 2"]
}

test "the list is newest first, and the chart oldest first" {
  tab = open_tab("/")
  for percents in [[90; 9], [60; 9], [90, 90, 90, 90, 90, 90, 50, 50, 50]] {
    start_call(tab)
    play_coins(tab, percents)
  }

  tab.click("Your bills")
  expect tab.texts(css(".calls td:last-child"))
    == ["Well timed 6 of 9", "Well timed 0 of 9", "Well timed 9 of 9"]
  expect tab.texts(css(".shares g")) == ["100%", "0%", "67%"]
  expect [1, 2, 3].map(n => tab.attribute(css(".shares g:nth-of-type({n}) rect"), "height") else "")
    == ["100", "0", "67"]
}

test "two bills make a chart, even if neither is finished" {
  tab = open_tab("/")
  for percents in [[90, 50, 50], [90, 90, 50]] {
    start_call(tab)
    play_coins(tab, percents)
    tab.reload()
  }

  tab.click("Your bills")
  expect tab.name_of(css(".shares")) == "Well timed coins, oldest call first: 33%, 67%."
}

test "a call from before the phone book is listed, but has no part in the chart" {
  tab = open_tab_on(saved_before_phone_book)
  start_call(tab)
  play_coins(tab, [90])
  tab.click("Hang up")
  tab.click("Your bills")
  expect listed_calls(tab).size == 2 and tab.count(css(".shares")) == 0

  start_call(tab)
  play_coins(tab, [90, 50])
  tab.click("Hang up")
  tab.click("Your bills")
  expect listed_calls(tab).size == 3 and tab.texts(css(".shares g")) == ["100%", "50%"]
}

test "a bill opens and closes by keyboard, and none can be opened during a call" {
  tab = open_tab("/")
  dial(tab)
  expect not tab.is_visible("Your bills")
  tab.press("space")
  play_coins(tab, [90])
  tab.reload()
  tab.press_in("Your bills", "enter")
  tab.press_in("Aunt Dot", "space")
  expect tab.is_focused(css(".receipt h1"))
  tab.press("escape")
  expect tab.is_focused("Aunt Dot") and tab.count(css(".receipt")) == 0
  tab.press("escape")
  expect tab.is_focused("Your bills")
}
