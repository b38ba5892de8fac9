import test_tabs { BrowserTab, css, open_tab, wait }
import ../page_tests/past_saves { saved_text, store_text }
import ../page_tests/player { add_caller, controls, play_coins }

with test_tabs

// Has Stet quote a name that was being typed, in a notice that stays until it's dismissed.
fn raise_a_notice(tab: BrowserTab) {
  add_caller(tab, "Bo")
  without_ann = saved_text(tab)
  add_caller(tab, "Ann")
  tab.click("Phone book")
  tab.click("Rename Ann")
  tab.type("New name for Ann", "Annie")
  store_text(tab, without_ann)  // As if another tab had removed her.
  tab.press("x")
  tab.click("Close")
}

// Pointing at a place fails if something else is there.
fn expect_nothing_covered(tab: BrowserTab) {
  for target in controls(tab) + [css(".worth strong")] {
    box = tab.bounding_box(target)
    for down in [0.2, 0.8] { tab.point_at(target, box.width / 2.0, box.height * down) }
  }
}

test "no notice covers a call's controls or the coin's seconds, and none is lost" {
  set_time_limit(120s)
  (width, height) = each((390, 800), (360, 640), (568, 320), (1280, 800))
  tab = open_tab("/")
  raise_a_notice(tab)
  expect tab.has_text(css("#notices"), "Annie")
  tab.resize(width, height)
  tab.set_storage_full(true)
  tab.press_in("Call Aunt Dot", "enter")
  expect_nothing_covered(tab)
  tab.press("space")
  tab.click("Mute")
  play_coins(tab, [90])
  wait(6s)
  expect_nothing_covered(tab)
  tab.click("Hang up")
  expect tab.has_text(css("#notices"), "Annie")
}
