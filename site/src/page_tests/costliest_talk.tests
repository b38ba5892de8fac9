// When a bill names its "Costliest talk", and which.
import test_tabs { css, open_tab, wait }
import ./past_saves { saved_before_costliest_talk, store_text }
import ./player {
  activity_now, bill_lines, get_cut_off, leave_tab, play_by_talk, play_coins, press_with,
  reopen_bill, seconds_bought, start_call, total, totals, void_coins,
}

with test_tabs

test "the costliest talk is named just above how many were well timed, and is explained" {
  tab = open_tab("/")
  start_call(tab)
  play_by_talk(tab, gossip: 90, questions: 80, silence: 60)
  expect totals(tab) == [
    "Used 103.500 s",
    "Wasted 31.500 s",
    "Total paid 135.000 s",
    "Felt against real 135.000 / 103.500 s",
    "Costliest talk Silence, 18.000 s",
    "Well timed 3 of 9",
  ]
  expect tab.has_text(css(".receipt footer"), "at most. The costliest talk is the kind whose")
}

test "a talk's well timed coins count along with its early ones" {
  tab = open_tab("/")
  start_call(tab)
  for _ in 0..9 {
    is_hasty = activity_now(tab) == :questions and seconds_bought(tab) == 20
    play_coins(tab, [if is_hasty { 50 } else { 90 }])
  }

  expect total(tab, "Wasted") == "21.500 s"
    and total(tab, "Costliest talk") == "Questions, 12.500 s"
}

test "two talks that tie are both named, and can be read on a phone" {
  set_time_limit(120s)
  tab = open_tab("/")
  start_call(tab)
  play_by_talk(tab, gossip: 80, questions: 90, silence: 80)
  expect total(tab, "Wasted") == "22.500 s"
    and total(tab, "Costliest talk") == "Gossip and Silence, 9.000 s each"
  for is_reopened in [false, true] {
    if is_reopened { reopen_bill(tab) }

    for width in [390, 320] {
      tab.resize(width, 800)
      expect not tab.overflows_horizontally(css("html, dialog, .receipt, .receipt dl div"))
      label = tab.bounding_box(css("dt", text: "Costliest talk"))
      figure = tab.bounding_box(css("dd:has(.amount)"))
      expect 0.0 <= label.x and label.x + label.width < figure.x
      expect figure.x + figure.width <= F64(width)
    }
  }
}

test "no talk is named if all three tie" {
  tab = open_tab("/")
  start_call(tab)
  play_coins(tab, [90; 9])
  expect total(tab, "Wasted") == "13.500 s" and total(tab, "Costliest talk") is none
}

test "one millisecond decides the costliest talk" {
  tab = open_tab("/")
  start_call(tab)
  for _ in 0..9 {
    is_hasty = activity_now(tab) == :silence and seconds_bought(tab) == 10
    if is_hasty { press_with(tab, 1001ms) } else { play_coins(tab, [90]) }
  }

  expect total(tab, "Wasted") == "13.501 s" and total(tab, "Costliest talk") == "Silence, 4.501 s"
}

test "a void coin isn't held against its talk" {
  tab = open_tab("/")
  start_call(tab)
  var has_left = false
  for _ in 0..10 {
    activity = activity_now(tab)
    if activity == :gossip and seconds_bought(tab) == 20 and not has_left {
      wait(4s)
      void_coins(tab, 1)
      has_left = true
    } else {
      play_coins(tab, [if activity == :questions { 80 } else { 90 }])
    }
  }

  expect bill_lines(tab).size == 10
  expect total(tab, "Total paid") == "155.000 s"
  expect total(tab, "Wasted") == "38.000 s" and total(tab, "Costliest talk") == "Questions, 9.000 s"
}

test "a cut-off coin costs its talk nothing, and is one of its three readings" {
  tab = open_tab("/")
  start_call(tab)
  for _ in 0..9 {
    match activity_now(tab) {
      :gossip => {
        get_cut_off(tab, "3 s")
        tab.press("space")
      }
      :questions => play_coins(tab, [95])
      :silence => play_coins(tab, [90])
    }
  }

  expect total(tab, "Wasted") == "6.750 s" and total(tab, "Costliest talk") == "Silence, 4.500 s"
  reopen_bill(tab)
  expect total(tab, "Wasted") == "6.750 s" and total(tab, "Costliest talk") == "Silence, 4.500 s"
}

test "no talk is named if every coin was cut off" {
  tab = open_tab("/")
  start_call(tab)
  for _ in 0..9 {
    get_cut_off(tab, "3 s")
    tab.press("space")
  }

  expect total(tab, "Wasted") == "0.000 s" and total(tab, "Costliest talk") is none
}

test "the costliest talk counts the lines on a bill's second page" {
  tab = open_tab("/")
  start_call(tab)
  void_coins(tab, 27)
  play_by_talk(tab, gossip: 90, questions: 80, silence: 60)
  expect tab.is_visible("Next page")
  expect total(tab, "Wasted") == "436.500 s" and total(tab, "Costliest talk") == "Silence, 18.000 s"
}

test "no talk is named after one coin or seven, even if the caller has made a whole call before" {
  tab = open_tab("/")
  start_call(tab)
  if each(false, true) {
    play_by_talk(tab, gossip: 90, questions: 80, silence: 60)
    start_call(tab)
  }

  (coins, percent) = each((1, 95), (7, 90))
  play_coins(tab, List.filled(coins, percent))
  tab.click("Hang up")
  expect total(tab, "Well timed") == "{coins} of {coins}"
  expect total(tab, "Costliest talk") is none and tab.is_visible("It’s too soon to compare.")
}

test "with the ninth coin void, no talk is named unless its spare is played" {
  tab = open_tab("/")
  start_call(tab)
  play_coins(tab, [90; 8])
  ninth = activity_now(tab)
  leave_tab(tab)
  if each(false, true) {
    tab.press("space")
    play_coins(tab, [50])
    expect ninth == :questions and total(tab, "Costliest talk") == "Questions, 10.500 s"
  } else {
    tab.click("Hang up")
    expect total(tab, "Total paid") == "135.000 s" and total(tab, "Well timed") == "8 of 8"
    expect bill_lines(tab).size == 9 and total(tab, "Costliest talk") is none
  }
}

test "a reopened bill names its costliest talk, even if it was saved before bills did" {
  tab = open_tab("/")
  is_from_before_the_row = each(false, true)
  if is_from_before_the_row {
    store_text(tab, saved_before_costliest_talk)
  } else {
    start_call(tab)
    play_by_talk(tab, gossip: 90, questions: 80, silence: 60)
  }

  reopen_bill(tab)
  expect totals(tab) == [
    "Used 103.500 s",
    "Wasted 31.500 s",
    "Total paid 135.000 s",
    "Felt against real 135.000 / 103.500 s",
    "Costliest talk Silence, 18.000 s",
    "Well timed 3 of 9",
  ]
}

test "an unfinished bill of eight lines names no talk, whichever page saved it" {
  tab = open_tab("/")
  is_from_before_the_row = each(false, true)
  if is_from_before_the_row {
    ninth = `,{"turn":{"coin":"silver","activity":"questions"},"ending":"in_time",`
      + `"used_ms":12000,"wasted_ms":3000}`
    eight = saved_before_costliest_talk.replace(ninth, "")
    store_text(tab, eight.replace(`"is_finished":true`, `"is_finished":false`))
  } else {
    start_call(tab)
    play_coins(tab, [90; 8])
  }

  reopen_bill(tab)
  expect tab.has_text(css(".receipt"), "Unfinished") and bill_lines(tab).size == 8
  expect total(tab, "Costliest talk") is none
}
