// Leaving the tab or the window voids the running coin, and nothing else does.
import test_tabs { BrowserTab, css, open_tab, wait }
import ./player {
  bill_lines, dial, expect_to_go_round, leave_tab, let_coin_run_out, play_coins, start_call,
  uneven_call, void_coins,
}
import ../window_events { WindowEvents }

with test_tabs

test "leaving the tab voids the running coin, each time" {
  tab = open_tab("/")
  dial(tab)
  for _ in 0..2 {
    tab.press("space")
    wait(3s)
    expect tab.is_visible("8 coins left") and not tab.is_visible("That coin is void.")
    leave_tab(tab, away_for: 1m)
    expect tab.is_visible("9 coins left") and tab.is_visible("That coin is void.")
  }
}

// A window that stays in view, and loses the focus as soon as the page listens for that.
type DesertedWindow {}

DesertedWindow is WindowEvents {
  fn wait_for(self, names: List<Text>) -> WindowEvents.wait_for {
    if names.has("blur") { :heard } else { :canceled }
  }
}

// Leaves during two coins in a row, since a page could listen only once.
fn expect_voided_by(leave: fn(BrowserTab)) {
  tab = open_tab("/")
  dial(tab)
  for _ in 0..2 {
    tab.press("space")
    leave(tab)
    expect tab.is_visible("9 coins left") and tab.is_visible("That coin is void.")
  }

  tab.click("Hang up")
  expect bill_lines(tab)
    == ["1. Gossip void 15.000 15.000 0.000 –", "2. Questions void 20.000 20.000 0.000 –"]
}

test "losing the window's focus voids the running coin" with WindowEvents = DesertedWindow {} {
  expect_voided_by(_ => wait(2s))
}

test "leaving for another page voids the running coin" {
  expect_voided_by(tab => {
    wait(2s)
    expect tab.is_visible("8 coins left")
    tab.fire_event(css("body"), "pagehide")
  })
}

test "going to another tab or page after presses of Tab still voids the coin" {
  tab = open_tab("/")
  start_call(tab)
  expect_to_go_round(tab, false)
  if each(false, true) { tab.fire_event(css("body"), "pagehide") } else { tab.hide() }
  expect tab.is_visible("That coin is void.")
}

test "moving the focus within the page voids nothing" {
  tab = open_tab("/")
  start_call(tab)
  tab.focus("Hang up")
  tab.focus("Mute")
  expect tab.is_visible("8 coins left") and tab.is_visible("Drop the next coin")
}

test "leaving while no coin runs voids neither the last coin nor the next" {
  tab = open_tab("/")
  dial(tab)
  leave_tab(tab)
  tab.press("space")
  let_coin_run_out(tab)
  leave_tab(tab)
  tab.click("None")
  tab.click("Hang up")
  expect bill_lines(tab) == ["1. Gossip cut off 15.000 0.000 15.000 15.000"]
}

test "a voided coin is left out, and its spare takes its place" {
  tab = open_tab("/")
  start_call(tab)
  wait(2s)
  void_coins(tab, 1)
  play_coins(tab, uneven_call[1..])
  play_coins(tab, uneven_call[..1])
  expect tab.name_of(css(".spread")).starts_with("Gossip: 67, 75, 80 seconds.")
}
