import test_tabs { css }
import ../page_tests/past_saves { as_saved_before_phone_book, open_tab_on }
import ../page_tests/player {
  add_caller, bills, choose_caller, listed_calls, open_bill, play_coins, pooled, start_call, today,
}
import ../rules/inner_clock { Reading }
import ../rules/purse { Activity }

with test_tabs

test "twenty calls from before the phone book are Me's, and make way only for Me's new ones" {
  // Call n has three readings of each activity, whose felt minute is 30 + 3n seconds.
  calls = List.filled_by(20, n => {
    readings = Activity.all.map(activity => {
      Reading { activity, felt_ms: 5000 + 500 * n, real_ms: 10_000 }
    })

    readings + readings + readings
  })

  tab = open_tab_on(as_saved_before_phone_book(calls))
  as_before: List<Text> = ["Me", "59 s", "59 s", "59 s", "From 20 calls saved in this browser."]
  earlier_rows = List.filled(20, Text("Earlier call – No bill"))
  expect pooled(tab) == as_before and bills(tab) == earlier_rows

  add_caller(tab, "Sam")
  start_call(tab)
  play_coins(tab, [90; 9])
  choose_caller(tab, "Me")
  expect pooled(tab) == as_before and bills(tab) == earlier_rows

  start_call(tab, "Grandpa Len")
  play_coins(tab, [90; 9])
  tab.click("Your bills")
  rows = listed_calls(tab)
  expect rows[0] == "Grandpa Len {today} Well timed 9 of 9" and rows[1..] == earlier_rows[1..]
  expect tab.count(css(".shares")) == 0
  for (row, minute) in [(2, "87 s"), (20, "33 s")] {
    open_bill(tab, row)
    expect tab.texts(css("dialog .stopwatch")) == [minute, minute, minute]
    expect tab.count(css("dialog .receipt")) == 0
    tab.click("Back to your bills")
  }
}
