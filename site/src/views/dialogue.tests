import test_tabs { css, open_tab, wait }
import ../page_tests/player {
  activity_now, dial, let_coin_run_out, replies, seconds_bought, start_call, transcript,
}

with test_tabs

test "the relative who was called is the one who answers" {
  tab = open_tab("/")
  dial(tab, "Grandpa Len")
  expect tab.texts(css("h1")) == ["Grandpa Len"] and transcript(tab).is_empty()
  tab.click("Drop the coin")
  expect transcript(tab)[0].starts_with("Who’s that?")
}

test "nobody can speak on a dead line" {
  tab = open_tab("/")
  start_call(tab)
  let_coin_run_out(tab)
  before = transcript(tab)
  tab.press("1")
  wait(1m)
  expect transcript(tab) == before and replies(tab).is_empty()
}

test "while a coin runs, only the conversation changes, and it keeps no beat" {
  set_time_limit(120s)
  tab = open_tab("/")
  start_call(tab)
  var gaps_seen = 0
  for _ in 0..9 {
    surroundings = tab.texts(css("header, footer, .booth"))
    var shown = transcript(tab), changed_at = 0, last_gap = 0
    for step in 1..5 * seconds_bought(tab) {
      wait(200ms)
      expect tab.texts(css("header, footer, .booth")) == surroundings
      if transcript(tab) == shown { continue }
      expect step - changed_at != last_gap
      (shown, changed_at, last_gap) = (transcript(tab), step, step - changed_at)
      gaps_seen += 1
    }

    tab.press("space")
  }

  expect gaps_seen > 12
}

test "the bill names the kind of talk that each coin really paid for" {
  tab = open_tab("/")
  start_call(tab)
  var heard = List<Text>()
  for number in 1..=9 {
    heard.push("{number}. {activity_now(tab).title}")
    wait(5s)
    tab.press("space")
  }

  expect tab.texts(css(".summary b")) == heard
}

// The rhythm's own checks would miss a page that waited by some timer of its own.
test "the gaps between the lines on screen have many lengths, and none is common" {
  set_time_limit(120s)
  tab = open_tab("/")
  start_call(tab)
  var gaps = List<Int>()
  for _ in 0..9 {
    var shown = transcript(tab), changed_at = 0
    for step in 1..10 * seconds_bought(tab) {
      wait(100ms)
      if transcript(tab) == shown { continue }
      gaps.push(step - changed_at)
      (shown, changed_at) = (transcript(tab), step)
    }

    tab.press("space")
  }

  expect Set.of(gaps).size > 12
  for gap in gaps {
    expect 4 * gaps.count(other => (other - gap).abs() <= 1) <= gaps.size
  }
}
