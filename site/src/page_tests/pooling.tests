// A caller's last twenty calls are pooled, until they say to forget them.
import test_tabs { css, open_tab }
import ./player {
  add_caller, bill_lines, bills, cards, choose_caller, felt_minutes, forget_calls, one_call,
  play_coins, pooled, start_call, uneven_call, who_is_calling,
}

with test_tabs

test "calls are pooled, while each bill stands alone" {
  tab = open_tab("/")
  start_call(tab)
  play_coins(tab, uneven_call)
  start_call(tab, "Uncle Monty")
  play_coins(tab, [50, 50, 50])
  tab.click("Hang up")
  expect bill_lines(tab).size == 4 and tab.is_visible("It’s too soon to compare.")
  tab.click("All your calls")
  expect tab.is_visible("From 2 calls saved in this browser.")
  expect felt_minutes(tab) == ["78 s", "63 s", "110 s"]
}

test "a reload during the last coin keeps the eight that were measured" {
  tab = open_tab("/")
  start_call(tab)
  play_coins(tab, uneven_call[..8])
  tab.reload()
  tab.click("See your inner clock so far")
  expect tab.texts(css(".findings li")) == ["Gossip 3 of 3", "Questions 2 of 3", "Silence 3 of 3"]
}

test "only the last twenty calls that measured something are kept" {
  set_time_limit(120s)
  tab = open_tab("/")
  start_call(tab)
  play_coins(tab, uneven_call)
  for _ in 0..20 {
    start_call(tab, "Uncle Monty")
    play_coins(tab, [50, 50, 50])
    tab.click("Hang up")
  }

  start_call(tab, "Uncle Monty")
  tab.click("Hang up")
  tab.click("All your calls")
  expect tab.is_visible("From 20 calls saved in this browser.")
  expect tab.count(css(".spread circle")) == 60
}

test "calls outlast a reload, until the player agrees to forget them" {
  tab = open_tab("/")
  start_call(tab)
  play_coins(tab, uneven_call)
  tab.reload()
  tab.click("See your inner clock so far")
  tab.click("Forget my calls")
  tab.click("Cancel")
  expect felt_minutes(tab) == ["75 s", "63 s", "100 s"]
  forget_calls(tab)
  expect tab.texts(css(".findings li p")) == ["0 of 3", "0 of 3", "0 of 3"]
  tab.reload()
  expect not tab.is_visible("See your inner clock so far")
}

test "each caller has their own findings, and forgets only their own" {
  tab = open_tab("/")
  start_call(tab)
  play_coins(tab, [90; 9])
  tab.click("Make another call")
  my_cards = cards(tab)
  expect my_cards[0] > 0
  add_caller(tab, " Sam ")
  tab.reload()
  start_call(tab)
  play_coins(tab, [60; 9])
  tab.click("All your calls")
  expect tab.texts(css(".whose, .stopwatch")) == ["Caller: Sam", "100 s", "100 s", "100 s"]
  expect tab.is_visible(one_call)
  forget_calls(tab)
  tab.click("Make another call")
  expect who_is_calling(tab) == "Sam" and pooled(tab).is_empty() and bills(tab).is_empty()
  expect cards(tab) == [0, 0, 0]
  choose_caller(tab, "Me")
  expect cards(tab) == my_cards
  expect pooled(tab) == ["Me", "67 s", "67 s", "67 s", one_call]
  expect bills(tab) == ["Aunt Dot Mar 1, 2027 Well timed 9 of 9"]
}
