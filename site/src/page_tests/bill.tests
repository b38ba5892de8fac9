// A bill's lines, its totals, "Well timed" and its stamp.
import test_tabs { BrowserTab, css, open_tab, wait }
import ./player {
  bill_lines, dial, get_cut_off, last_said, let_coin_run_out, play_coins, press_with, reopen_bill,
  seconds_bought, stamp, start_call, total, totals, void_coins,
}
import ../talk/relatives { Relative }

with test_tabs

// A test's coins are always dealt in the same order, which begins 15, 20, 10, 20, 15.
fn call_with_every_ending() -> BrowserTab {
  tab = open_tab("/")
  start_call(tab)
  press_with(tab, 1007ms)
  press_with(tab, 6500ms)
  wait(45s)
  tab.click("3 s")
  wait(45s)
  tab.press("space")
  wait(4s)
  void_coins(tab, 1)
  wait(2250ms)
  tab.click("Hang up")
  tab
}

test "each coin has its line, and the totals add up to the millisecond" {
  tab = call_with_every_ending()
  expect tab.texts(css(".receipt thead tr"))[0].lower_ascii() == "coin paid wasted used felt"
  expect bill_lines(tab) == [
    "1. Gossip well timed 15.000 1.007 13.993 15.000",
    "2. Questions early 20.000 6.500 13.500 20.000",
    "3. Silence cut off 10.000 0.000 10.000 7.000",
    "4. Gossip void 20.000 20.000 0.000 –",
    "5. Silence hung up 15.000 12.750 2.250 –",
  ]
  expect totals(tab) == [
    "Used 39.743 s",
    "Wasted 40.257 s",
    "Total paid 80.000 s",
    "Felt against real 42.000 / 37.493 s",
    "Well timed 1 of 3",
  ]
}

test "the bars are drawn from the same figures" {
  tab = call_with_every_ending()
  for (row, bar, width) in [
    (2, "used", "13500"), (2, "wasted", "6500"), (2, "felt", "20000"), (3, "felt", "7000"),
  ] {
    expect tab.attribute(css("tbody tr:nth-child({row}) .{bar}"), "width") == width
  }

  expect tab.attribute(css("tbody tr:nth-child(2) .wasted"), "x") == "13500"
  expect tab.count(css(".bars .felt")) == 3
}

test "a bill with a great many voided coins still accounts for them all" {
  tab = open_tab("/")
  start_call(tab)
  void_coins(tab, 27)
  tab.click("Hang up")
  expect totals(tab)[..3] == ["Used 0.000 s", "Wasted 420.000 s", "Total paid 420.000 s"]
  tab.click("Next page")
  expect bill_lines(tab).last() == "28. Gossip hung up 15.000 15.000 0.000 –"
}

test "one millisecond decides whether a coin is well timed, and whether a second press counts" {
  tab = open_tab("/")
  start_call(tab)
  for pause in [12_750ms, 16_999ms, 999ms, 1ms] {
    wait(pause)
    tab.press("space")
  }

  tab.click("Hang up")
  expect bill_lines(tab) == [
    "1. Gossip well timed 15.000 2.250 12.750 15.000",
    "2. Questions early 20.000 3.001 16.999 20.000",
    "3. Silence early 10.000 9.000 1.000 10.000",
    "4. Gossip hung up 20.000 20.000 0.000 –",
  ]
}

test "a cut-off coin is judged even if the operator isn't answered, and a hung-up coin never is" {
  tab = open_tab("/")
  start_call(tab)
  play_coins(tab, [90, 50])
  let_coin_run_out(tab)
  goes_on = each(false, true)
  if goes_on {
    tab.click("None")
    tab.press("space")
    wait(3s)
  }

  tab.click("Hang up")
  expect bill_lines(tab).size == (if goes_on { 4 } else { 3 })
  expect total(tab, "Well timed") == "1 of 3"
}

test "with no coin to judge, the totals don't say how many were well timed" {
  tab = open_tab("/")
  start_call(tab)
  wait(3s)
  tab.click("Hang up")
  expect bill_lines(tab) == ["1. Gossip hung up 15.000 12.000 3.000 –"]
  expect totals(tab) == ["Used 3.000 s", "Wasted 12.000 s", "Total paid 15.000 s"]
  expect tab.texts(css(".receipt dl")).size == 1  // No empty section is ruled off.
}

test "a bill is stamped by how most of its coins were timed, and keeps its stamp" {
  tab = open_tab("/")
  start_call(tab)
  expected = each("Itchy fingers", "Carried away", "Only human", "Wrong number?")
  match expected {
    "Itchy fingers" => play_coins(tab, [50; 9])
    "Carried away" => for _ in 0..9 {
      get_cut_off(tab, "None")
      tab.press("space")
    }
    "Only human" => {
      play_coins(tab, [90, 90, 90, 90, 50, 50, 50, 50])
      get_cut_off(tab, "None")
    }
    else => {
      play_coins(tab, [90, 90])
      tab.click("Hang up")
    }
  }

  expect stamp(tab) == expected
  reopen_bill(tab)
  expect stamp(tab) == expected
}

test "the right answers on the bill are those that were praised" {
  tab = open_tab("/")
  start_call(tab)
  manner = Relative.dot.manner()
  var praised = 0, corrected = 0, last_words = ""
  for _ in 0..9 {
    for seconds_left in reverse 1..seconds_bought(tab) {
      if seconds_left > 3 { tab.press("2") }
      for _ in 0..4 {
        wait(250ms)
        words = last_said(tab)
        if words == last_words { continue }
        if manner.praise.has(words) { praised += 1 }
        if words.contains("You mean") { corrected += 1 }
        last_words = words
      }
    }

    tab.press("space")
  }

  expect praised > 0 and corrected > 0 and praised != corrected
  expect totals(tab).last() == "Right answers {praised} of {praised + corrected}"
}

test "the call in README.md ends in the bill that it shows there" {
  tab = open_tab("/")
  dial(tab)
  for _ in 0..9 {
    tab.press("space")
    get_cut_off(tab, "None")
  }

  expect stamp(tab) == "Carried away" and bill_lines(tab).size == 9
  expect bill_lines(tab).all(line => line.contains("cut off"))
  expect totals(tab) == [
    "Used 135.000 s",
    "Wasted 0.000 s",
    "Total paid 135.000 s",
    "Felt against real 135.000 / 135.000 s",
    "Well timed 0 of 9",
  ]
  expect tab.is_visible("No kind of talk clearly moved your inner clock.")
}
