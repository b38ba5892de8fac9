import test_tabs { BrowserTab, css, open_tab, wait }
import ./page_tests/player { bill_lines, leave_tab, let_coin_run_out, start_call }

with test_tabs

// A window that stays in view, and loses the focus as soon as the page listens for that.
type DesertedWindow {}

DesertedWindow is WindowEvents {
  fn wait_for(self, names: List<Text>) -> WindowEvents.wait_for {
    if names.has("blur") { :heard } else { :canceled }
  }
}

// Leaves during two coins in a row, since a page could listen only once.
fn expect_voided_by(leave: fn(BrowserTab)) {
  tab = open_tab("/")
  player.dial(tab)
  for _ in 0..2 {
    tab.press("space")
    leave(tab)
    expect tab.is_visible("9 coins left") and tab.is_visible("That coin is void.")
  }

  tab.click("Hang up")
  expect bill_lines(tab)
    == ["1. Gossip void 15.000 15.000 0.000 –", "2. Questions void 20.000 20.000 0.000 –"]
}

test "losing the window's focus voids the running coin" with WindowEvents = DesertedWindow {} {
  expect_voided_by(_ => wait(2s))
}

test "leaving for another page voids the running coin" {
  expect_voided_by(tab => {
    wait(2s)
    expect tab.is_visible("8 coins left")
    tab.fire_event(css("body"), "pagehide")
  })
}

test "moving the focus within the page voids nothing" {
  tab = open_tab("/")
  start_call(tab)
  tab.focus("Hang up")
  tab.focus("Mute")
  expect tab.is_visible("8 coins left") and tab.is_visible("Drop the next coin")
}

test "leaving while no coin runs voids neither the last coin nor the next" {
  tab = open_tab("/")
  player.dial(tab)
  leave_tab(tab)
  tab.press("space")
  let_coin_run_out(tab)
  leave_tab(tab)
  tab.click("None")
  tab.click("Hang up")
  expect bill_lines(tab) == ["1. Gossip cut off 15.000 0.000 15.000 15.000"]
}
