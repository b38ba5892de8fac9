// What Space, Enter, the numbers and Tab do during a call.
import test_tabs { css, open_tab, wait }
import ./player {
  bill_lines, dial, expect_to_go_round, is_muted, let_coin_run_out, play_coins, replies,
  seconds_bought, start_call, total, transcript, wait_for_replies,
}

with test_tabs

test "with the focus on Mute or Hang up, Space drops a coin and Enter works the button" {
  tab = open_tab("/")
  start_call(tab)
  for button in ["Mute", "Hang up"] {
    tab.focus(button)
    play_coins(tab, [90])
  }

  expect tab.is_visible("6 coins left") and is_muted(tab)
  tab.press_in("Mute", "enter")
  expect not is_muted(tab)
  tab.press_in("Hang up", "enter")
  expect bill_lines(tab).size == 3
}

test "if Hang up has the focus as the last coin drops, Enter does nothing and Space says goodbye" {
  tab = open_tab("/")
  start_call(tab)
  tab.focus("Hang up")
  play_coins(tab, [90; 8])
  tab.press("enter")
  play_coins(tab, [90])
  expect total(tab, "Well timed") == "9 of 9"
}

test "space drops a coin, even while a reply has the focus" {
  tab = open_tab("/")
  start_call(tab)
  wait(1s)
  tab.press_in(wait_for_replies(tab)[0], "space")
  expect tab.is_visible("7 coins left") and tab.count(css(".from-caller")) == 0
}

test "on a dead line Space works the button that has the focus, and a held key works none" {
  tab = open_tab("/")
  start_call(tab)
  tab.key_down("enter")
  let_coin_run_out(tab)
  tab.focus("None")
  tab.key_repeat("enter")
  tab.key_up("enter")
  expect tab.is_visible("The line has gone dead.")
  tab.press("space")
  expect tab.is_visible("I’m holding the line.") and tab.is_visible("8 coins left")
}

test "before a call and after it, Space works the button that has the focus" {
  tab = open_tab("/")
  start_call(tab)
  tab.click("Hang up")
  tab.press_in("Make another call", "space")
  tab.press_in("Call Uncle Monty", "space")
  expect tab.texts(css("h1")) == ["Uncle Monty"] and tab.is_visible("9 coins left")
}

test "a reply is said once, by its button or its number" {
  tab = open_tab("/")
  start_call(tab)
  offered = wait_for_replies(tab)
  if each(true, false) { tab.click(offered[1]) } else { tab.press("2") }
  tab.press("2")
  expect tab.texts(css(".from-caller")) == [offered[1]]
}

test "a number that no reply has says nothing, and leaves the replies showing" {
  tab = open_tab("/")
  start_call(tab)
  offered = wait_for_replies(tab)
  before = transcript(tab)
  expect offered.size == 2
  tab.press("3")
  expect transcript(tab) == before and replies(tab) == offered
}

test "Tab goes on from the brass button to Mute, and Shift+Tab goes back" {
  tab = open_tab("/")
  dial(tab)
  tab.focus("Drop the coin")
  tab.press("space")
  tab.press("tab")
  expect tab.is_focused("Mute")
  tab.press("shift+tab")
  expect tab.is_focused("Drop the next coin")
}

type Start = as_dropped | on_hang_up | on_the_heading | on_the_coins_worth | on_a_given_reply

test "wherever the focus starts, Tab and Shift+Tab go round the controls, and void nothing" {
  set_time_limit(120s)
  (coins_before, start) = (each(1, 8), each(Start.all))
  tab = open_tab("/")
  start_call(tab)
  play_coins(tab, List.filled(coins_before - 1, 90))
  if start == :on_hang_up { tab.focus("Hang up") }
  play_coins(tab, [90])

  // The second coin and the last are both questions, which have replies.
  wait(6s)
  expect replies(tab).size >= 2
  match start {
    :as_dropped | :on_hang_up => {}
    :on_the_heading => tab.click(css("h1"))
    :on_the_coins_worth => tab.click(css(".worth"))
    :on_a_given_reply => tab.press_in(css(".replies button:first-of-type"), "enter")
  }

  expect_to_go_round(tab, each(false, true))
  wait(900ms * seconds_bought(tab) - 6s)
  tab.press("space")
  if coins_before < 8 { tab.click("Hang up") }
  expect bill_lines(tab)[coins_before].contains("Questions well timed")
}

test "a held Tab goes on round the controls, and voids nothing" {
  tab = open_tab("/")
  start_call(tab)
  expect replies(tab).is_empty()
  tab.focus("Mute")
  tab.key_down("tab")
  expect tab.is_focused("Hang up")
  for control in ["Drop the next coin", "Mute"] {
    tab.key_repeat("tab")
    expect tab.is_focused(control)
  }

  tab.key_up("tab")
  expect tab.is_visible("8 coins left") and tab.count(css(".operator")) == 0
}

test "Tab with Ctrl or Alt is left to the browser, even while a coin runs" {
  tab = open_tab("/")
  start_call(tab)
  tab.focus("Drop the next coin")
  tab.press(each("ctrl+tab", "alt+tab"))
  expect not tab.is_focused("Mute")
}

test "while no coin runs, Tab and Shift+Tab can leave the page" {
  tab = open_tab("/")
  dial(tab)
  if each(false, true) {
    tab.press("space")
    wait(30s)
  }

  (end, key) = each(("Mute", "shift+tab"), (css(".guesses :last-child, .drop:enabled"), "tab"))
  tab.press_in(end, key)
  expect tab.count(css("button:focus")) == 0
}
