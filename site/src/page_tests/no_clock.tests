// Nothing on screen can serve as a clock. test/nothing_loops.sh searches the source for one.
import test_tabs { css, open_tab, wait }
import ./player { seconds_bought, start_call, transcript }

with test_tabs

test "while a coin runs, only the conversation changes, and it keeps no beat" {
  set_time_limit(120s)
  tab = open_tab("/")
  start_call(tab)
  var gaps_seen = 0
  for _ in 0..9 {
    surroundings = tab.texts(css("header, footer, .booth"))
    var shown = transcript(tab), changed_at = 0, last_gap = 0
    for step in 1..5 * seconds_bought(tab) {
      wait(200ms)
      expect tab.texts(css("header, footer, .booth")) == surroundings
      if transcript(tab) == shown { continue }
      expect step - changed_at != last_gap
      (shown, changed_at, last_gap) = (transcript(tab), step, step - changed_at)
      gaps_seen += 1
    }

    tab.press("space")
  }

  expect gaps_seen > 12
}

// The rhythm's own checks would miss a page that waited by some timer of its own.
test "the gaps between the lines on screen have many lengths, and none is common" {
  set_time_limit(120s)
  tab = open_tab("/")
  start_call(tab)
  var gaps = List<Int>()
  for _ in 0..9 {
    var shown = transcript(tab), changed_at = 0
    for step in 1..10 * seconds_bought(tab) {
      wait(100ms)
      if transcript(tab) == shown { continue }
      gaps.push(step - changed_at)
      (shown, changed_at) = (transcript(tab), step)
    }

    tab.press("space")
  }

  expect Set.of(gaps).size > 12
  for gap in gaps {
    expect 4 * gaps.count(other => (other - gap).abs() <= 1) <= gaps.size
  }
}

test "the phone book, and so its field's caret, is out of reach during a call" {
  tab = open_tab("/")
  tab.click("Phone book")
  expect tab.count(css("dialog input")) == 1
  tab.click("Close")
  start_call(tab)
  expect not tab.is_visible("Phone book") and tab.count(css("dialog, input")) == 0
}
