// A call can be hung up until its last coin has dropped.
import test_tabs { BrowserTab, css, open_tab, wait }
import ./player {
  bill_lines, dial, felt_minutes, leave_tab, let_coin_run_out, play_coins, start_call, total,
  void_coins,
}

with test_tabs

test "hanging up before the first coin goes back to the start" {
  tab = open_tab("/")
  dial(tab)
  tab.click("Hang up")
  expect tab.is_visible("Before the Coins Run Out")
}

fn expect_no_way_to_hang_up(tab: BrowserTab) {
  expect tab.is_disabled("Hang up")

  // A test can't aim at a disabled button, so this aims at its place in the header.
  (header, button) = (tab.bounding_box(css("header")), tab.bounding_box("Hang up"))
  tab.point_at(css("header"), button.x - header.x + 10.0, button.y - header.y + 10.0)
  tab.pointer_down()
  tab.pointer_up()
  tab.focus("Mute")
  tab.press("tab")
  expect tab.is_visible("0 coins left") and not tab.is_focused("Hang up")
}

test "a last coin that runs out can't be hung up on, and its answer completes the call" {
  set_time_limit(120s)
  tab = open_tab("/")
  start_call(tab)
  play_coins(tab, [90; 8])
  expect tab.is_enabled("Say goodbye")
  expect_no_way_to_hang_up(tab)
  let_coin_run_out(tab)
  expect tab.is_visible("The line has gone dead.")
  expect_no_way_to_hang_up(tab)
  tab.click("None")
  expect bill_lines(tab).size == 9
  expect total(tab, "Well timed") == "8 of 9"
  expect felt_minutes(tab) == ["67 s", "67 s", "67 s"]
}

test "if the last coin is voided, the player can hang up until its spare drops" {
  tab = open_tab("/")
  start_call(tab)
  play_coins(tab, [90; 8])
  wait(3s)
  leave_tab(tab)
  expect tab.is_enabled("Hang up")
  tab.click("Drop the coin")
  expect tab.is_disabled("Hang up")
  play_coins(tab, [90])
  expect bill_lines(tab)[8..] == [
    "9. Questions void 15.000 15.000 0.000 –",
    "10. Questions well timed 15.000 1.500 13.500 15.000",
  ]
  expect total(tab, "Well timed") == "9 of 9"
}

test "the ninth coin can be hung up on while a spare is still to come" {
  tab = open_tab("/")
  start_call(tab)
  void_coins(tab, 1)
  play_coins(tab, [90; 7])
  wait(each(3s, 20s))
  tab.click("Hang up")
  expect bill_lines(tab).size == 9
}
