// Adding, choosing, renaming and removing callers.
import test_tabs { BrowserTab, open_tab, role }
import ./past_saves { saved_text }
import ./player { add_caller, caller_names, choose_caller, play_coins, start_call, who_is_calling }

with test_tabs

fn add_by_keyboard(tab: BrowserTab, name: Str) {
  tab.type("New caller", name)
  tab.press("enter")
}

test "a new browser has Me, and adding or choosing a caller outlasts a reload" {
  tab = open_tab("/")
  expect who_is_calling(tab) == "Me"
  add_caller(tab, " Sam ")
  expect who_is_calling(tab) == "Sam"
  tab.reload()
  expect who_is_calling(tab) == "Sam"
  choose_caller(tab, "Me")
  tab.reload()
  expect who_is_calling(tab) == "Me"
}

test "a refused name says why and changes nothing, and a renamed caller keeps their call" {
  tab = open_tab("/")
  tab.click("Phone book")
  expect tab.is_disabled("Remove Me")
  add_by_keyboard(tab, "Sam")
  tab.click("Close")
  start_call(tab)
  play_coins(tab, [90; 9])
  tab.click("Make another call")
  tab.click("Phone book")
  before = saved_text(tab)
  for (name, why) in [
    ("sam", "There’s already a caller named “Sam”."),
    ("   ", "A name needs at least one character that isn’t a space."),
    ("abcdefghijklmnopqrstu", "A name can have 20 characters at most."),
  ] {
    add_by_keyboard(tab, name)
    expect tab.texts(role(:alert)) == [why] and tab.value("New caller") == name
  }

  tab.type("New caller", "")
  tab.click("Rename Sam")
  tab.type("New name for Sam", "ME")
  tab.click("Save")
  expect tab.texts(role(:alert)) == ["There’s already a caller named “Me”."]
  expect saved_text(tab) == before

  tab.type("New name for Sam", "SAM")
  tab.click("Save")
  expect caller_names(tab) == ["Me", "SAM"] and tab.count(role(:alert)) == 0
  tab.click("Close")
  tab.click("See your inner clock so far")
  expect tab.is_visible("From 1 call saved in this browser.")
}

test "there's room for eight callers" {
  tab = open_tab("/")
  tab.click("Phone book")
  added: List<Text> = ["abcdefghijklmnopqrst", "Bo", "Cy", "Di", "Ed", "Flo", "Gus"]
  for name in added { add_by_keyboard(tab, name) }
  add_by_keyboard(tab, "Hal")
  expect tab.has_text(role(:alert), "The phone book is full, with 8 callers.")
  expect caller_names(tab)[1..] == added and who_is_calling(tab) == "Gus"
}

test "a caller is removed only after a yes, and then the earliest one left is chosen" {
  tab = open_tab("/")
  start_call(tab)
  play_coins(tab, [90])
  tab.click("Hang up")
  for name in ["Bo", "Cy", "Di", "Ed"] { add_caller(tab, name) }
  tab.click("Phone book")
  tab.click("Remove Me")
  tab.click("Cancel")
  expect caller_names(tab).size == 5

  tab.click("Remove Me")
  tab.click("Remove")
  expect who_is_calling(tab) == "Ed"
  expect not saved_text(tab).contains("used_ms")
  tab.click("Remove Ed")
  tab.click("Remove")
  expect caller_names(tab) == ["Bo", "Cy", "Di"] and who_is_calling(tab) == "Bo"
}

test "the phone book works by keyboard" {
  tab = open_tab("/")
  tab.press_in("Phone book", "enter")
  expect tab.is_focused("Call as Me")
  tab.press("tab")
  tab.press("space")
  expect tab.is_focused("New name for Me") and tab.value("New name for Me") == "Me"
  tab.type("New name for Me", "Jo 2")
  tab.press("enter")
  expect tab.is_focused("Rename Jo 2")
  tab.press("escape")
  expect tab.is_focused("Phone book") and who_is_calling(tab) == "Jo 2"
}
