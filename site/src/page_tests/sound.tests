// The sounds, and "Mute".
import test_tabs { open_blank_tab, open_tab, role, wait }
import ./player { bill_lines, dial, is_muted, leave_tab, seconds_bought }

with test_tabs

test "the sound can be muted, and stays so" {
  tab = open_tab("/")
  dial(tab, mutes: false)
  tab.press("space")
  wait(21s)  // By now each of the sounds has played.
  expect not is_muted(tab)
  tab.click("Mute")
  tab.reload()
  dial(tab, mutes: false)
  expect is_muted(tab)
}

test "muting the sound in one tab mutes it in another" {
  tabs = [open_tab("/"), open_tab("/")]
  for tab in tabs {
    dial(tab, mutes: false)
    expect not is_muted(tab)
  }

  tabs[0].click("Mute")
  for tab in tabs { expect is_muted(tab) }
}

test "on a phone whose storage is full, Mute works without a warning, and costs no coin" {
  set_time_limit(120s)
  (width, height) = each((390, 800), (360, 640))
  tab = open_blank_tab()
  tab.add_touch_screen()
  tab.resize(width, height)
  tab.visit("/")
  tab.set_storage_full(true)
  tab.tap("Call Aunt Dot")
  wait(1s)
  tab.tap("Drop the coin")
  tab.tap("Mute")
  expect is_muted(tab) and not tab.screen().contains("couldn")
  wait(900ms * seconds_bought(tab))
  tab.tap("Drop the next coin")
  tab.tap("Hang up")
  expect bill_lines(tab)[0].contains("well timed")
  expect tab.texts(role(:alert))
    == ["This browser couldn’t save the latest change to the phone book."]

  tab.click("Make another call")
  leave_tab(tab)
  dial(tab, mutes: false)
  expect is_muted(tab)
}
