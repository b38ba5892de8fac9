// Each caller hears each story through, and hears all eight before any comes again.
import test_tabs { BrowserTab, open_tab, wait }
import ./past_saves { saved_book, saved_mid_story, store_text }
import ./player {
  activity_now, add_caller, bills, cards, choose_caller, forget_calls, in_another_tab, last_said,
  leave_tab, play_coins, seconds_bought, start_call,
}
import ../talk/gossip
import ../talk/script { Story }

with test_tabs

// The chosen caller's broken-off story, as it's told with the names and details that were saved.
fn broken_off(tab: BrowserTab) -> Story {
  place = saved_book(tab).chosen().progress(:dot).broken_off() else panic("no story is broken off")
  gossip.story(:dot, place.story, place.seed)
}

// Listens to Aunt Dot until this many lines of her stories have appeared, and gives those with the
// lead-in of her first gossip. It skips other talk, and rings again when it's down to the last
// coin.
fn hear(tab: BrowserTab, count: Int) -> (Text, List<Text>) {
  var lead_ins = List<Text>(), lines = List<Text>()
  loop {
    var shown = last_said(tab)
    if activity_now(tab) == :gossip {
      lead_ins.push(shown)
      for _ in 1..seconds_bought(tab) {
        wait(1s)  // Lines are further apart than this.
        if last_said(tab) == shown { continue }
        shown = last_said(tab)
        lines.push(shown)
        if lines.size == count { return (lead_ins[0], lines) }
      }
    } else {
      wait(1s)
    }

    if tab.is_visible("1 coin left") {
      tab.click("Hang up")
      start_call(tab)
    } else {
      tab.press("space")
    }
  }
}

fn texts_of(story: Story) -> List<Text> { story.beats.map(beat => beat.text) }

test "a broken-off story waits for its caller, who then hears all eight before any again" {
  set_time_limit(120s)
  tab = open_tab("/")
  start_call(tab)
  (_, first_lines) = hear(tab, 2)
  tab.click("Hang up")
  tab.reload()
  first = broken_off(tab)
  expect first_lines == texts_of(first)[..2] and cards(tab) == [0, 0, 0]

  add_caller(tab, "Sam")
  start_call(tab)
  (lead_in, sams_lines) = hear(tab, 1)
  expect not lead_in.contains("Where was I?") and sams_lines == texts_of(broken_off(tab))[..1]
  tab.reload()

  choose_caller(tab, "Me")
  start_call(tab)
  (reminder, rest) = hear(tab, 2)
  expect reminder.ends_with("Oh yes, {first.topic}.") and rest == texts_of(first)[2..]

  var topics: List<Text> = [first.topic]
  for finished in 1..=9 {
    tab.reload()
    expect cards(tab) == [min(finished, 8), 0, 0]
    start_call(tab)
    (_, start) = hear(tab, 3)
    story = broken_off(tab)
    tab.reload()
    expect cards(tab) == [min(finished, 8), 0, 0]
    start_call(tab)
    expect start + hear(tab, 1).1 == texts_of(story)
    topics.push(story.topic)
  }

  dots = List.filled_by(8, number => gossip.story(:dot, number, 0).topic)
  expect topics[..8].sorted() == dots.sorted() and topics[8] != topics[7]
}

test "a line counts on a void coin of a call that isn't kept, and can be forgotten" {
  tab = open_tab("/")
  start_call(tab)
  _ = hear(tab, 1)
  leave_tab(tab)
  tab.reload()
  story = broken_off(tab)
  expect bills(tab).is_empty()

  is_forgotten = each(false, true)
  if is_forgotten { forget_calls(tab) }

  start_call(tab)
  (lead_in, lines) = hear(tab, 1)
  expect lead_in.contains(story.topic) == not is_forgotten
  expect lines[0] == if is_forgotten { broken_off(tab).beats[0].text } else { story.beats[1].text }
}

test "a story waits for its own relative" {
  tab = open_tab("/")
  start_call(tab)
  _ = hear(tab, 1)
  tab.reload()
  story = broken_off(tab)
  start_call(tab, "Grandpa Len")
  play_coins(tab, [95; 9])
  tab.click("Make another call")
  expect cards(tab)[0] == 0 and cards(tab)[1] > 0 and cards(tab)[2] == 0
  start_call(tab)
  expect hear(tab, 3).1 == texts_of(story)[1..]
}

test "a call that's under way doesn't bring back stories that another tab has forgotten" {
  tab = open_tab("/")
  start_call(tab)
  _ = hear(tab, 5)
  other = in_another_tab(tab, it => {
    expect cards(it) == [1, 0, 0]
    forget_calls(it)
  })

  tab.press("space")
  (_, lines) = hear(tab, 3)
  expect lines == texts_of(broken_off(tab))[..3] and cards(other) == [0, 0, 0]
}

test "a call that's come back to doesn't undo what its caller heard in another tab" {
  tab = open_tab("/")
  start_call(tab)
  _ = hear(tab, 1)
  other = in_another_tab(tab, it => {
    start_call(it)
    _ = hear(it, 8)
    it.reload()
  })

  story = broken_off(other)
  tab.press("space")
  (reminder, lines) = hear(tab, 3)
  expect reminder.contains(story.topic) and lines == texts_of(story)[1..]
  expect cards(other) == [3, 0, 0]
}

// A saved story is only a number and a seed, so this fails if a change would alter one midway.
test "a story that was saved by the first page to keep stories goes on as it began" {
  tab = open_tab("/")
  store_text(tab, saved_mid_story)
  expect cards(tab) == [2, 0, 0]
  start_call(tab)
  (reminder, lines) = hear(tab, 1)
  expect reminder == "Oh, so you’re alive, pet. Where was I? Oh yes, the séance."
  expect lines == ["It’s only Old Wilf, stuck in the chimney since the last party."]
}
