// Nothing that a player does makes the page panic or hang. page_tests/ has the tests of each rule.
import test_tabs { open_tab }
import ./page_tests/player { add_caller, choose_caller, play_coins, start_call }

with test_tabs

test "clicking about at random breaks nothing" {
  set_time_limit(120s)
  tab = open_tab("/")
  start_call(tab)
  tab.run_random_steps(60)
}

test "clicking about the phone book and the bills at random breaks nothing" {
  set_time_limit(120s)
  tab = open_tab("/")
  start_call(tab)
  play_coins(tab, [90, 50])
  tab.click("Hang up")
  add_caller(tab, "Sam")
  choose_caller(tab, "Me")
  tab.click(each("Phone book", "Your bills"))
  tab.run_random_steps(40)
}
