// What the page says and draws of the player's inner clock.
import test_tabs { css, open_tab }
import ./past_saves { as_saved_before_phone_book, store_text }
import ./player {
  activity_now, felt_minutes, get_cut_off, let_coin_run_out, play_coins, seconds_bought, stamp,
  start_call, uneven_call,
}
import ../rules/inner_clock { Reading }
import ../rules/purse { Activity }

with test_tabs

test "the bill says what stretched time and what shrank it" {
  tab = open_tab("/")
  start_call(tab)
  play_coins(tab, uneven_call)
  expect tab.texts(css(".findings h2"))
    == ["Time passed more slowly during silence than during tricky questions."]
  expect tab.has_text(css(".caveat"), "only a hint")
  expect tab.has_text(css(".method"), "average minute of 79 s")
  expect tab.texts(css(".findings li"))
    == ["75 s Gossip shrank 5%", "63 s Questions shrank 21%", "100 s Silence stretched 26%"]
}

test "the charts draw each coin, and each median" {
  tab = open_tab("/")
  start_call(tab)
  play_coins(tab, uneven_call)
  expect tab.attribute(css(".during-silence .lap[r='55']"), "stroke-dasharray") == "40000 60000"
  expect tab.name_of(css(".spread"))
    == "Gossip: 67, 75, 80 seconds. Questions: 61, 63, 63 seconds. Silence: 94, 100, 120 seconds."

  // The axis starts at 86, and has 85 units for every 20 seconds.
  expect tab.texts(css(".tick")) == ["40 s", "60 s", "80 s", "100 s", "120 s"]
  expect tab.attribute(css(".spread .real"), "d") == "M171 18v80"
  expect tab.attribute(css(".spread .during-gossip circle:last-of-type"), "cx") == "256"
  expect tab.attribute(css(".spread .during-silence rect"), "x") == "340"
}

test "a steady player is told of no effect, despite one fumble" {
  tab = open_tab("/")
  start_call(tab)
  play_coins(tab, [10, 90, 90, 90, 90, 90, 90, 90, 90])
  expect tab.is_visible("No kind of talk clearly moved your inner clock.")
  expect tab.texts(css(".findings li p")) == ["no change", "no change", "no change"]
  expect tab.texts(css(".tick")).last() == "160+"
  expect tab.attribute(css(".spread .during-gossip circle:last-of-type"), "cx") == "426"
  expect stamp(tab).lower_ascii() == "speaking clock"
}

test "a player who is always cut off has minutes that fall short of a lap" {
  tab = open_tab("/")
  start_call(tab)
  for _ in 0..9 {
    seconds = seconds_bought(tab)
    let_coin_run_out(tab)
    expect tab.texts(css(".guesses button")).last() == (if seconds == 10 { "8 s" } else { "12 s" })
    tab.click("{seconds / 5} s")
    tab.press("space")
  }

  expect felt_minutes(tab) == ["48 s", "48 s", "48 s"]
  expect tab.attribute(css(".during-gossip .lap"), "stroke-dasharray") == "48000 60000"
}

test "nothing is compared if the player hangs up with the ninth coin still on the shelf" {
  tab = open_tab("/")
  start_call(tab)
  play_coins(tab, uneven_call[..7])
  get_cut_off(tab, "None")
  tab.click("Hang up")
  expect tab.texts(css(".findings li")) == ["Gossip 3 of 3", "Questions 2 of 3", "Silence 3 of 3"]
  expect tab.count(css(".findings svg")) == 0
}

// Gossip is pressed at 95%, questions at 80% and silence at 60%. For 2.72, the second call's
// ten-second coins of gossip and silence are pressed at 70% and 75%.
test "two calls show a pattern with a score of 2.88, and only a hint with 2.72" {
  (short_coins, alone, pooled) = each(
    ([95, 80, 60], "only a hint", "unlikely to be chance"),
    ([70, 80, 75], "your coins disagree", "only a hint"),
  )
  tab = open_tab("/")
  start_call(tab)
  play_coins(tab, [95, 80, 60, 95, 60, 80, 60, 95, 80])
  start_call(tab)
  for _ in 0..9 {
    percents = if seconds_bought(tab) == 10 { short_coins } else { [95, 80, 60] }
    play_coins(tab, [percents[Int(activity_now(tab))]])
  }

  expect tab.has_text(css(".caveat"), alone)

  tab.click("All your calls")
  expect felt_minutes(tab) == ["63 s", "75 s", "100 s"]
  expect tab.texts(css(".findings h2"))
    == ["Time passed more slowly during silence than during gossip."]
  expect tab.has_text(css(".caveat"), pooled)
}

// Activities with the same level have readings that interleave, so only chance orders them.
test "however the activities really rank, the headline states only a difference that's real" {
  levels = [each(0..3), each(0..3), each(0..3)]
  readings = List.filled_by(each(9, 18), i => {
    felt_ms = 8000 + 3000 * levels[i % 3] + 50 * i
    Reading { activity: Activity.all[i % 3], felt_ms, real_ms: 10_000 }
  })

  var truths = List<Text>()
  for slow in Activity.all {
    for fast in Activity.all.filter(it => levels[Int(it)] < levels[Int(slow)]) {
      truths.push("Time passed more slowly during {slow.phrase} than during {fast.phrase}.")
    }
  }

  if truths.is_empty() {
    truths.push("No kind of talk clearly moved your inner clock.")
  }

  tab = open_tab("/")
  store_text(tab, as_saved_before_phone_book([readings]))
  tab.click("See your inner clock so far")
  expect truths.has(tab.texts(css(".findings h2"))[0])
}
