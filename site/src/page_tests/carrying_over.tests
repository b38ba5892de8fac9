// Whatever a past page saved still opens.
import test_tabs { TabStorageArea, css, open_tab }
import ./past_saves {
  as_saved_before_phone_book, expect_anns_call, open_tab_on, saved_before_crash_copy, saved_text,
  store_text,
}
import ./player {
  add_caller, bills, caller_names, cards, choose_caller, forget_calls, listed_calls, open_bill,
  play_coins, pooled, start_call, today, uneven_call, who_is_calling,
}
import ../rules/inner_clock { Reading }
import ../rules/purse { Activity }

with test_tabs

test "twenty calls from before the phone book are Me's, and make way only for Me's new ones" {
  // Call n has three readings of each activity, whose felt minute is 30 + 3n seconds.
  calls = List.filled_by(20, n => {
    readings = Activity.all.map(activity => {
      Reading { activity, felt_ms: 5000 + 500 * n, real_ms: 10_000 }
    })

    readings + readings + readings
  })

  tab = open_tab_on(as_saved_before_phone_book(calls))
  as_before: List<Text> = ["Me", "59 s", "59 s", "59 s", "From 20 calls saved in this browser."]
  earlier_rows = List.filled(20, Text("Earlier call – No bill"))
  expect pooled(tab) == as_before and bills(tab) == earlier_rows

  add_caller(tab, "Sam")
  start_call(tab)
  play_coins(tab, [90; 9])
  choose_caller(tab, "Me")
  expect pooled(tab) == as_before and bills(tab) == earlier_rows

  start_call(tab, "Grandpa Len")
  play_coins(tab, [90; 9])
  tab.click("Your bills")
  rows = listed_calls(tab)
  expect rows[0] == "Grandpa Len {today} Well timed 9 of 9" and rows[1..] == earlier_rows[1..]
  expect tab.count(css(".shares")) == 0
  for (row, minute) in [(2, "87 s"), (20, "33 s")] {
    open_bill(tab, row)
    expect tab.texts(css("dialog .stopwatch")) == [minute, minute, minute]
    expect tab.count(css("dialog .receipt")) == 0
    tab.click("Back to your bills")
  }
}

test "a hint becomes a pattern when a call from before the phone book agrees with it" {
  tab = open_tab("/")
  start_call(tab)
  readings = Activity.all.flat_map(activity => {
    List.filled(3, Reading {
      activity,
      felt_ms: 10_000,
      real_ms: [8000, 9500, 6000][Int(activity)],
    })
  })

  store_text(tab, as_saved_before_phone_book([readings]))
  play_coins(tab, uneven_call)
  expect tab.has_text(css(".caveat"), "only a hint")
  tab.click("All your calls")
  expect tab.has_text(css(".caveat"), "unlikely to be chance")
}

test "a book from before the crash copy carries over, and what's forgotten of it stays gone" {
  tab = open_tab_on(saved_before_crash_copy)
  expect_anns_call(tab)
  choose_caller(tab, "Me")
  choose_caller(tab, "Ann")
  expect saved_text(tab) == saved_before_crash_copy

  forget_calls(tab)
  tab.reload()
  expect who_is_calling(tab) == "Ann" and cards(tab) == [0, 0, 0] and bills(tab) == []
  for area in [TabStorageArea.local, :unsent] {
    expect tab.stored_keys(area).all(key => not (tab.stored(area, key) else "").contains("14250"))
  }

  choose_caller(tab, "Me")
  expect cards(tab) == [2, 0, 0]
    and bills(tab) == [
      "Uncle Monty Unfinished Feb 2, 2027 Well timed 1 of 1",
      "Aunt Dot Feb 1, 2027 Well timed 1 of 2",
    ]
}

test "a book from before the crash copy is left alone until a change to it has been saved" {
  tab = open_tab_on(saved_before_crash_copy)

  // A copy made now could replace one that's on its way back.
  expect tab.stored_keys(:unsent) == []
  tab.set_storage_full(true)
  add_caller(tab, "Sam")
  expect saved_text(tab) == saved_before_crash_copy
  tab.set_storage_full(false)
  tab.reload()
  expect_anns_call(tab)
}

test "two tabs that open on a book from before the crash copy each keep the other's changes" {
  tabs = [open_tab_on(saved_before_crash_copy), open_tab("/")]
  add_caller(tabs[0], "Bo")
  add_caller(tabs[1], "Cy")
  for tab in tabs {
    choose_caller(tab, "Ann")
    expect_anns_call(tab)
    tab.click("Phone book")
    expect caller_names(tab) == ["Me", "Ann", "Bo", "Cy"]
  }
}

test "what a page from before the crash copy saves carries over, even after this one has saved" {
  tab = open_tab("/")
  add_caller(tab, "Sam")
  store_text(tab, saved_before_crash_copy, is_heard: each(false, true))
  tab.reload()
  expect_anns_call(tab)
}
