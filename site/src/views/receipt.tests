import test_tabs { BrowserTab, css, open_tab, wait }
import ../page_tests/player {
  activity_now, bill_lines, get_cut_off, last_said, leave_tab, let_coin_run_out, play_by_talk,
  play_coins, press_with, reopen_bill, seconds_bought, start_call, total, totals, void_coins,
}
import ../talk/relatives { Relative }

with test_tabs

// A test's coins are always dealt in the same order, which begins 15, 20, 10, 20, 15.
fn call_with_every_ending() -> BrowserTab {
  tab = open_tab("/")
  start_call(tab)
  press_with(tab, 1007ms)
  press_with(tab, 6500ms)
  wait(45s)
  tab.click("3 s")
  wait(45s)
  tab.press("space")
  wait(4s)
  void_coins(tab, 1)
  wait(2250ms)
  tab.click("Hang up")
  tab
}

test "each coin has its line, and the totals add up to the millisecond" {
  tab = call_with_every_ending()
  expect tab.texts(css(".receipt thead tr"))[0].lower_ascii() == "coin paid wasted used felt"
  expect bill_lines(tab) == [
    "1. Gossip well timed 15.000 1.007 13.993 15.000",
    "2. Questions early 20.000 6.500 13.500 20.000",
    "3. Silence cut off 10.000 0.000 10.000 7.000",
    "4. Gossip void 20.000 20.000 0.000 –",
    "5. Silence hung up 15.000 12.750 2.250 –",
  ]
  expect totals(tab) == [
    "Used 39.743 s",
    "Wasted 40.257 s",
    "Total paid 80.000 s",
    "Felt against real 42.000 / 37.493 s",
    "Well timed 1 of 3",
  ]
}

test "a cut-off coin is judged even if the operator isn't answered, and a hung-up coin never is" {
  tab = open_tab("/")
  start_call(tab)
  play_coins(tab, [90, 50])
  let_coin_run_out(tab)
  goes_on = each(false, true)
  if goes_on {
    tab.click("None")
    tab.press("space")
    wait(3s)
  }

  tab.click("Hang up")
  expect bill_lines(tab).size == (if goes_on { 4 } else { 3 })
  expect total(tab, "Well timed") == "1 of 3"
}

test "with no coin to judge, the totals don't say how many were well timed" {
  tab = open_tab("/")
  start_call(tab)
  wait(3s)
  tab.click("Hang up")
  expect bill_lines(tab) == ["1. Gossip hung up 15.000 12.000 3.000 –"]
  expect totals(tab) == ["Used 3.000 s", "Wasted 12.000 s", "Total paid 15.000 s"]
  expect tab.texts(css(".receipt dl")).size == 1  // No empty section is ruled off.
}

test "the bars are drawn from the same figures" {
  tab = call_with_every_ending()
  for (row, bar, width) in [
    (2, "used", "13500"), (2, "wasted", "6500"), (2, "felt", "20000"), (3, "felt", "7000"),
  ] {
    expect tab.attribute(css("tbody tr:nth-child({row}) .{bar}"), "width") == width
  }

  expect tab.attribute(css("tbody tr:nth-child(2) .wasted"), "x") == "13500"
  expect tab.count(css(".bars .felt")) == 3
}

test "a bill with a great many voided coins still accounts for them all" {
  tab = open_tab("/")
  start_call(tab)
  void_coins(tab, 27)
  tab.click("Hang up")
  expect totals(tab)[..3] == ["Used 0.000 s", "Wasted 420.000 s", "Total paid 420.000 s"]
  tab.click("Next page")
  expect bill_lines(tab).last() == "28. Gossip hung up 15.000 15.000 0.000 –"
}

test "the right answers on the bill are those that were praised" {
  tab = open_tab("/")
  start_call(tab)
  manner = Relative.dot.manner()
  var praised = 0, corrected = 0, last_words = ""
  for _ in 0..9 {
    for seconds_left in reverse 1..seconds_bought(tab) {
      if seconds_left > 3 { tab.press("2") }
      for _ in 0..4 {
        wait(250ms)
        words = last_said(tab)
        if words == last_words { continue }
        if manner.praise.has(words) { praised += 1 }
        if words.contains("You mean") { corrected += 1 }
        last_words = words
      }
    }

    tab.press("space")
  }

  expect praised > 0 and corrected > 0 and praised != corrected
  expect totals(tab).last() == "Right answers {praised} of {praised + corrected}"
}

test "the costliest talk is named just above how many were well timed, and is explained" {
  tab = open_tab("/")
  start_call(tab)
  play_by_talk(tab, gossip: 90, questions: 80, silence: 60)
  expect totals(tab) == [
    "Used 103.500 s",
    "Wasted 31.500 s",
    "Total paid 135.000 s",
    "Felt against real 135.000 / 103.500 s",
    "Costliest talk Silence, 18.000 s",
    "Well timed 3 of 9",
  ]
  expect tab.has_text(css(".receipt footer"), "at most. The costliest talk is the kind whose")
}

test "a talk's well timed coins count along with its early ones" {
  tab = open_tab("/")
  start_call(tab)
  for _ in 0..9 {
    is_hasty = activity_now(tab) == :questions and seconds_bought(tab) == 20
    play_coins(tab, [if is_hasty { 50 } else { 90 }])
  }

  expect total(tab, "Wasted") == "21.500 s"
    and total(tab, "Costliest talk") == "Questions, 12.500 s"
}

test "two talks that tie are both named, and can be read on a phone" {
  set_time_limit(120s)
  tab = open_tab("/")
  start_call(tab)
  play_by_talk(tab, gossip: 80, questions: 90, silence: 80)
  expect total(tab, "Wasted") == "22.500 s"
    and total(tab, "Costliest talk") == "Gossip and Silence, 9.000 s each"
  for is_reopened in [false, true] {
    if is_reopened { reopen_bill(tab) }

    for width in [390, 320] {
      tab.resize(width, 800)
      expect not tab.overflows_horizontally(css("html, dialog, .receipt, .receipt dl div"))
      label = tab.bounding_box(css("dt", text: "Costliest talk"))
      figure = tab.bounding_box(css("dd:has(.amount)"))
      expect 0.0 <= label.x and label.x + label.width < figure.x
      expect figure.x + figure.width <= F64(width)
    }
  }
}

test "no talk is named if all three tie" {
  tab = open_tab("/")
  start_call(tab)
  play_coins(tab, [90; 9])
  expect total(tab, "Wasted") == "13.500 s" and total(tab, "Costliest talk") is none
}

test "one millisecond decides the costliest talk" {
  tab = open_tab("/")
  start_call(tab)
  for _ in 0..9 {
    is_hasty = activity_now(tab) == :silence and seconds_bought(tab) == 10
    if is_hasty { press_with(tab, 1001ms) } else { play_coins(tab, [90]) }
  }

  expect total(tab, "Wasted") == "13.501 s" and total(tab, "Costliest talk") == "Silence, 4.501 s"
}

test "a void coin isn't held against its talk" {
  tab = open_tab("/")
  start_call(tab)
  var has_left = false
  for _ in 0..10 {
    activity = activity_now(tab)
    if activity == :gossip and seconds_bought(tab) == 20 and not has_left {
      wait(4s)
      void_coins(tab, 1)
      has_left = true
    } else {
      play_coins(tab, [if activity == :questions { 80 } else { 90 }])
    }
  }

  expect bill_lines(tab).size == 10
  expect total(tab, "Total paid") == "155.000 s"
  expect total(tab, "Wasted") == "38.000 s" and total(tab, "Costliest talk") == "Questions, 9.000 s"
}

test "a cut-off coin costs its talk nothing, and is one of its three readings" {
  tab = open_tab("/")
  start_call(tab)
  for _ in 0..9 {
    match activity_now(tab) {
      :gossip => {
        get_cut_off(tab, "3 s")
        tab.press("space")
      }
      :questions => play_coins(tab, [95])
      :silence => play_coins(tab, [90])
    }
  }

  expect total(tab, "Wasted") == "6.750 s" and total(tab, "Costliest talk") == "Silence, 4.500 s"
  reopen_bill(tab)
  expect total(tab, "Wasted") == "6.750 s" and total(tab, "Costliest talk") == "Silence, 4.500 s"
}

test "no talk is named if every coin was cut off" {
  tab = open_tab("/")
  start_call(tab)
  for _ in 0..9 {
    get_cut_off(tab, "3 s")
    tab.press("space")
  }

  expect total(tab, "Wasted") == "0.000 s" and total(tab, "Costliest talk") is none
}

test "the costliest talk counts the lines on a bill's second page" {
  tab = open_tab("/")
  start_call(tab)
  void_coins(tab, 27)
  play_by_talk(tab, gossip: 90, questions: 80, silence: 60)
  expect tab.is_visible("Next page")
  expect total(tab, "Wasted") == "436.500 s" and total(tab, "Costliest talk") == "Silence, 18.000 s"
}

test "no talk is named after one coin or seven, even if the caller has made a whole call before" {
  tab = open_tab("/")
  start_call(tab)
  if each(false, true) {
    play_by_talk(tab, gossip: 90, questions: 80, silence: 60)
    start_call(tab)
  }

  (coins, percent) = each((1, 95), (7, 90))
  play_coins(tab, List.filled(coins, percent))
  tab.click("Hang up")
  expect total(tab, "Well timed") == "{coins} of {coins}"
  expect total(tab, "Costliest talk") is none and tab.is_visible("It’s too soon to compare.")
}

test "with the ninth coin void, no talk is named unless its spare is played" {
  tab = open_tab("/")
  start_call(tab)
  play_coins(tab, [90; 8])
  ninth = activity_now(tab)
  leave_tab(tab)
  if each(false, true) {
    tab.press("space")
    play_coins(tab, [50])
    expect ninth == :questions and total(tab, "Costliest talk") == "Questions, 10.500 s"
  } else {
    tab.click("Hang up")
    expect total(tab, "Total paid") == "135.000 s" and total(tab, "Well timed") == "8 of 8"
    expect bill_lines(tab).size == 9 and total(tab, "Costliest talk") is none
  }
}

test "one millisecond decides whether a coin is well timed, and whether a second press counts" {
  tab = open_tab("/")
  start_call(tab)
  for pause in [12_750ms, 16_999ms, 999ms, 1ms] {
    wait(pause)
    tab.press("space")
  }

  tab.click("Hang up")
  expect bill_lines(tab) == [
    "1. Gossip well timed 15.000 2.250 12.750 15.000",
    "2. Questions early 20.000 3.001 16.999 20.000",
    "3. Silence early 10.000 9.000 1.000 10.000",
    "4. Gossip hung up 20.000 20.000 0.000 –",
  ]
}
