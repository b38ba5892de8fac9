import test_tabs { css, open_tab, wait }
import ./page_tests/player { add_caller, choose_caller, dial, play_coins, start_call }

with test_tabs

test "every screen fits a small phone, and the coin's button keeps its place" {
  set_time_limit(120s)
  tab = open_tab("/")
  tab.resize(340, 600)
  expect not tab.overflows_horizontally(css("html"))
  dial(tab, "Grandpa Len", mutes: false)
  place = tab.bounding_box(css(".drop"))
  expect place.y + place.height <= 600.0
  for _ in 0..9 {
    tab.press("space")
    wait(8s)
    expect tab.bounding_box(css(".drop")) == place
    expect not tab.overflows_horizontally(css("html, .replies, .replies button"))
  }

  tab.press("space")
  expect not tab.overflows_horizontally(css("html, .items"))
}

test "clicking about at random breaks nothing" {
  set_time_limit(120s)
  tab = open_tab("/")
  start_call(tab)
  tab.run_random_steps(60)
}

test "clicking about the phone book and the bills at random breaks nothing" {
  set_time_limit(120s)
  tab = open_tab("/")
  start_call(tab)
  play_coins(tab, [90, 50])
  tab.click("Hang up")
  add_caller(tab, "Sam")
  choose_caller(tab, "Me")
  tab.click(each("Phone book", "Your bills"))
  tab.run_random_steps(40)
}
