import test_tabs { BrowserTab, css, open_blank_tab, open_tab, role, wait }
import ../page_tests/past_saves { saved_text, store_text }
import ../page_tests/player {
  add_caller, bill_lines, dial, felt_minutes, is_muted, leave_tab, let_coin_run_out, play_coins,
  replies, seconds_bought, start_call, total, void_coins,
}

with test_tabs

fn expect_no_way_to_hang_up(tab: BrowserTab) {
  expect tab.is_disabled("Hang up")

  // A test can't aim at a disabled button, so this aims at its place in the header.
  (header, button) = (tab.bounding_box(css("header")), tab.bounding_box("Hang up"))
  tab.point_at(css("header"), button.x - header.x + 10.0, button.y - header.y + 10.0)
  tab.pointer_down()
  tab.pointer_up()
  tab.focus("Mute")
  tab.press("tab")
  expect tab.is_visible("0 coins left") and not tab.is_focused("Hang up")
}

test "a last coin that runs out can't be hung up on, and its answer completes the call" {
  set_time_limit(120s)
  tab = open_tab("/")
  start_call(tab)
  play_coins(tab, [90; 8])
  expect tab.is_enabled("Say goodbye")
  expect_no_way_to_hang_up(tab)
  let_coin_run_out(tab)
  expect tab.is_visible("The line has gone dead.")
  expect_no_way_to_hang_up(tab)
  tab.click("None")
  expect bill_lines(tab).size == 9
  expect total(tab, "Well timed") == "8 of 9"
  expect felt_minutes(tab) == ["67 s", "67 s", "67 s"]
}

test "if the last coin is voided, the player can hang up until its spare drops" {
  tab = open_tab("/")
  start_call(tab)
  play_coins(tab, [90; 8])
  wait(3s)
  leave_tab(tab)
  expect tab.is_enabled("Hang up")
  tab.click("Drop the coin")
  expect tab.is_disabled("Hang up")
  play_coins(tab, [90])
  expect bill_lines(tab)[8..] == [
    "9. Questions void 15.000 15.000 0.000 –",
    "10. Questions well timed 15.000 1.500 13.500 15.000",
  ]
  expect total(tab, "Well timed") == "9 of 9"
}

test "the ninth coin can be hung up on while a spare is still to come" {
  tab = open_tab("/")
  start_call(tab)
  void_coins(tab, 1)
  play_coins(tab, [90; 7])
  wait(each(3s, 20s))
  tab.click("Hang up")
  expect bill_lines(tab).size == 9
}

test "with the focus on Mute or Hang up, Space drops a coin and Enter works the button" {
  tab = open_tab("/")
  start_call(tab)
  for button in ["Mute", "Hang up"] {
    tab.focus(button)
    play_coins(tab, [90])
  }

  expect tab.is_visible("6 coins left") and is_muted(tab)
  tab.press_in("Mute", "enter")
  expect not is_muted(tab)
  tab.press_in("Hang up", "enter")
  expect bill_lines(tab).size == 3
}

test "if Hang up has the focus as the last coin drops, Enter does nothing and Space says goodbye" {
  tab = open_tab("/")
  start_call(tab)
  tab.focus("Hang up")
  play_coins(tab, [90; 8])
  tab.press("enter")
  play_coins(tab, [90])
  expect total(tab, "Well timed") == "9 of 9"
}

test "Tab goes on from the brass button to Mute, and Shift+Tab goes back" {
  tab = open_tab("/")
  dial(tab)
  tab.focus("Drop the coin")
  tab.press("space")
  tab.press("tab")
  expect tab.is_focused("Mute")
  tab.press("shift+tab")
  expect tab.is_focused("Drop the next coin")
}

// The call's available controls, in the order that they're shown.
fn controls(tab: BrowserTab) -> List<Text> {
  var found: List<Text> = ["Mute"]
  if tab.is_enabled("Hang up") { found.push("Hang up") }
  for place in 1..=replies(tab).size { found.push(css(".replies button:nth-of-type({place})")) }

  found + [css(".drop")]
}

// Presses Tab ten times and Shift+Tab ten times. Each press but the first has to go to the next
// control round.
fn expect_to_go_round(tab: BrowserTab, is_back_first: Bool) {
  stops = controls(tab)
  var last: Int? = none
  for is_back in List.filled(10, is_back_first) + List.filled(10, not is_back_first) {
    tab.press(if is_back { "shift+tab" } else { "tab" })
    at = stops.find_where(control => tab.is_focused(control))
    expect at is not none and tab.count(css(".operator")) == 0
    if last is some(was) {
      expect at == (was + if is_back { -1 } else { 1 }).floor_mod(stops.size)
    }

    last = at
  }
}

type Start = as_dropped | on_hang_up | on_the_heading | on_the_coins_worth | on_a_given_reply

test "wherever the focus starts, Tab and Shift+Tab go round the controls, and void nothing" {
  set_time_limit(120s)
  (coins_before, start) = (each(1, 8), each(Start.all))
  tab = open_tab("/")
  start_call(tab)
  play_coins(tab, List.filled(coins_before - 1, 90))
  if start == :on_hang_up { tab.focus("Hang up") }
  play_coins(tab, [90])

  // The second coin and the last are both questions, which have replies.
  wait(6s)
  expect replies(tab).size >= 2
  match start {
    :as_dropped | :on_hang_up => {}
    :on_the_heading => tab.click(css("h1"))
    :on_the_coins_worth => tab.click(css(".worth"))
    :on_a_given_reply => tab.press_in(css(".replies button:first-of-type"), "enter")
  }

  expect_to_go_round(tab, each(false, true))
  wait(900ms * seconds_bought(tab) - 6s)
  tab.press("space")
  if coins_before < 8 { tab.click("Hang up") }
  expect bill_lines(tab)[coins_before].contains("Questions well timed")
}

test "going to another tab or page after presses of Tab still voids the coin" {
  tab = open_tab("/")
  start_call(tab)
  expect_to_go_round(tab, false)
  if each(false, true) { tab.fire_event(css("body"), "pagehide") } else { tab.hide() }
  expect tab.is_visible("That coin is void.")
}

test "while no coin runs, Tab and Shift+Tab can leave the page" {
  tab = open_tab("/")
  dial(tab)
  if each(false, true) {
    tab.press("space")
    wait(30s)
  }

  (end, key) = each(("Mute", "shift+tab"), (css(".guesses :last-child, .drop:enabled"), "tab"))
  tab.press_in(end, key)
  expect tab.count(css("button:focus")) == 0
}

test "on a phone whose storage is full, Mute works without a warning, and costs no coin" {
  set_time_limit(120s)
  (width, height) = each((390, 800), (360, 640))
  tab = open_blank_tab()
  tab.add_touch_screen()
  tab.resize(width, height)
  tab.visit("/")
  tab.set_storage_full(true)
  tab.tap("Call Aunt Dot")
  wait(1s)
  tab.tap("Drop the coin")
  tab.tap("Mute")
  expect is_muted(tab) and not tab.screen().contains("couldn")
  wait(900ms * seconds_bought(tab))
  tab.tap("Drop the next coin")
  tab.tap("Hang up")
  expect bill_lines(tab)[0].contains("well timed")
  expect tab.texts(role(:alert))
    == ["This browser couldn’t save the latest change to the phone book."]

  tab.click("Make another call")
  leave_tab(tab)
  dial(tab, mutes: false)
  expect is_muted(tab)
}

// Has Stet quote a name that was being typed, in a notice that stays until it's dismissed.
fn raise_a_notice(tab: BrowserTab) {
  add_caller(tab, "Bo")
  without_ann = saved_text(tab)
  add_caller(tab, "Ann")
  tab.click("Phone book")
  tab.click("Rename Ann")
  tab.type("New name for Ann", "Annie")
  store_text(tab, without_ann)  // As if another tab had removed her.
  tab.press("x")
  tab.click("Close")
}

// Pointing at a place fails if something else is there.
fn expect_nothing_covered(tab: BrowserTab) {
  for target in controls(tab) + [css(".worth strong")] {
    box = tab.bounding_box(target)
    for down in [0.2, 0.8] { tab.point_at(target, box.width / 2.0, box.height * down) }
  }
}

test "no notice covers a call's controls or the coin's seconds, and none is lost" {
  set_time_limit(120s)
  (width, height) = each((390, 800), (360, 640), (568, 320), (1280, 800))
  tab = open_tab("/")
  raise_a_notice(tab)
  expect tab.has_text(css("#notices"), "Annie")
  tab.resize(width, height)
  tab.set_storage_full(true)
  tab.press_in("Call Aunt Dot", "enter")
  expect_nothing_covered(tab)
  tab.press("space")
  tab.click("Mute")
  play_coins(tab, [90])
  wait(6s)
  expect_nothing_covered(tab)
  tab.click("Hang up")
  expect tab.has_text(css("#notices"), "Annie")
}

test "a held Tab goes on round the controls, and voids nothing" {
  tab = open_tab("/")
  start_call(tab)
  expect replies(tab).is_empty()
  tab.focus("Mute")
  tab.key_down("tab")
  expect tab.is_focused("Hang up")
  for control in ["Drop the next coin", "Mute"] {
    tab.key_repeat("tab")
    expect tab.is_focused(control)
  }

  tab.key_up("tab")
  expect tab.is_visible("8 coins left") and tab.count(css(".operator")) == 0
}

test "Tab with Ctrl or Alt is left to the browser, even while a coin runs" {
  tab = open_tab("/")
  start_call(tab)
  tab.focus("Drop the next coin")
  tab.press(each("ctrl+tab", "alt+tab"))
  expect not tab.is_focused("Mute")
}

test "on a dead line Space works the button that has the focus, and a held key works none" {
  tab = open_tab("/")
  start_call(tab)
  tab.key_down("enter")
  let_coin_run_out(tab)
  tab.focus("None")
  tab.key_repeat("enter")
  tab.key_up("enter")
  expect tab.is_visible("The line has gone dead.")
  tab.press("space")
  expect tab.is_visible("I’m holding the line.") and tab.is_visible("8 coins left")
}

test "before a call and after it, Space works the button that has the focus" {
  tab = open_tab("/")
  start_call(tab)
  tab.click("Hang up")
  tab.press_in("Make another call", "space")
  tab.press_in("Call Uncle Monty", "space")
  expect tab.texts(css("h1")) == ["Uncle Monty"] and tab.is_visible("9 coins left")
}
