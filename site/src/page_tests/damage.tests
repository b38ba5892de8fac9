// Saved text that can't be read is reported, and set aside.
import test_tabs { open_tab }
import ./past_saves {
  as_saved_before_phone_book, damaged_before_phone_book, open_tab_on, saved_before_crash_copy,
  saved_text, store_text,
}
import ./player { add_caller, bills, fresh_start, play_coins, start_call, who_is_calling }

with test_tabs

test "a book that's cut short is said to be unreadable, until a new one is saved" {
  damaged = saved_before_crash_copy.first_bytes(saved_before_crash_copy.size - 3)
  tab = open_tab_on(damaged)
  expect tab.is_visible(fresh_start) and who_is_calling(tab) == "Me"
  tab.reload()
  expect tab.is_visible(fresh_start)
  add_caller(tab, "Ann")
  expect not tab.is_visible(fresh_start)
  tab.reload()
  expect not tab.is_visible(fresh_start) and who_is_calling(tab) == "Ann"
  expect tab.stored(:local, "account.unread") == damaged
}

// Text that's cut off at any point, isn't a book, or breaks one of the book's rules.
fn damaged_books() -> List<Text> {
  List.filled_by(
    12,
    part => Text(saved_before_crash_copy.first_bytes(part * saved_before_crash_copy.size / 12)),
  )
    + [
      "null",
      "[]",
      saved_before_crash_copy.replace(`"chosen_id":1`, `"chosen_id":7`),
      saved_before_crash_copy.replace(`"wasted_ms":750`, `"wasted_ms":751`),
      saved_before_crash_copy.replace(`"monty"`, `"minty"`),
      saved_before_crash_copy.replace("stet_version", "stet_versiom"),
      damaged_before_phone_book,
    ]
}

test "however a book is damaged, the page says so until a save works, and sets the text aside" {
  set_time_limit(120s)
  damaged = each(damaged_books())
  tab = open_tab_on(damaged)
  expect tab.is_visible(fresh_start)
  tab.set_storage_full(true)
  add_caller(tab, "Ann")
  expect tab.is_visible(fresh_start) and saved_text(tab) == damaged

  tab.set_storage_full(false)
  start_call(tab)
  play_coins(tab, [90])
  tab.click("Hang up")
  tab.click("Make another call")
  expect not tab.is_visible(fresh_start) and bills(tab).size == 1
  expect tab.stored(:local, "account.unread") == damaged
}

test "a browser with nothing saved, or a book that can be read, isn't told of a damaged one" {
  tab = match each(0..3) {
    0 => open_tab("/")
    1 => open_tab_on(as_saved_before_phone_book([]))
    else => open_tab_on(saved_before_crash_copy)
  }

  expect not tab.is_visible(fresh_start)
  tab.set_storage_full(each(false, true))
  add_caller(tab, "Sam")
  expect not tab.is_visible(fresh_start)
  tab.reload()
  expect not tab.is_visible(fresh_start)
}

test "a page that still has its book doesn't call it a new one when the saved text is damaged" {
  tab = open_tab_on(saved_before_crash_copy)
  store_text(tab, "\{")
  expect who_is_calling(tab) == "Ann" and not tab.is_visible(fresh_start)
}
