import test_tabs { css, open_tab }

with test_tabs

test "a player is told if a caller couldn't be saved" {
  tab = open_tab("/")
  tab.set_storage_full(true)
  tab.click("Phone book")
  tab.type("New caller", "Sam")
  tab.press("enter")
  expect tab.has_text(css("dialog"), "couldn’t save")
}
