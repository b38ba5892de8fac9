// Every screen fits its window, and nothing moves or covers a control.
import test_tabs { BrowserTab, css, open_tab, wait }
import ./past_saves { saved_text, store_text }
import ./player {
  add_caller, controls, dial, open_bill, play_by_talk, play_coins, reopen_bill, replies,
  seconds_bought, start_call, uneven_call,
}

with test_tabs

test "every screen fits a small phone, and the coin's button keeps its place" {
  set_time_limit(120s)
  tab = open_tab("/")
  tab.resize(340, 600)
  expect not tab.overflows_horizontally(css("html"))
  dial(tab, "Grandpa Len", mutes: false)
  place = tab.bounding_box(css(".drop"))
  expect place.y + place.height <= 600.0
  for _ in 0..9 {
    tab.press("space")
    wait(8s)
    expect tab.bounding_box(css(".drop")) == place
    expect not tab.overflows_horizontally(css("html, .replies, .replies button"))
  }

  tab.press("space")
  expect not tab.overflows_horizontally(css("html, .items"))
}

test "the phone book, twenty bills and an opened one each fit a small phone" {
  set_time_limit(180s)
  tab = open_tab("/")
  long_name = "W".repeat(20)
  add_caller(tab, long_name)
  for _ in 0..19 {
    start_call(tab, "Uncle Monty")
    play_coins(tab, [10])
    tab.click("Hang up")
  }

  start_call(tab, "Grandpa Len")
  play_coins(tab, [90; 9])
  tab.resize(320, 568)
  boxes = css("html, dialog, .calls, .items, [role=tablist]")
  tab.click("Your bills")
  expect not tab.overflows_horizontally(boxes)
  figures = tab.bounding_boxes(css(".shares g text"))
  expect figures.size == 20 and every i in 1..20 { not figures[i].overlaps(figures[i - 1]) }

  tab.click("Make another call")
  for target in [
    "Phone book",
    "Remove {long_name}",
    "Cancel",
    "Rename {long_name}",
    "Close",
    "Your bills",
    "Grandpa Len",
  ] {
    tab.click(target)
    expect not tab.overflows_horizontally(boxes)
    expect tab.bounding_boxes(css("html, dialog"))
      .all(it => it.x >= 0.0 and it.x + it.width <= 320.0)
  }
}

test "on a phone held sideways, a late click on a reply doesn't answer the operator" {
  set_time_limit(120s)
  tab = open_tab("/")
  dial(tab)
  tab.resize(740, 340)
  tab.click("Drop the coin")
  wait(1s * seconds_bought(tab) - 100ms)

  // Not every line invites a reply, so it goes on to a coin that ends on one that does.
  while replies(tab).is_empty() {
    tab.press("space")
    wait(1s * seconds_bought(tab) - 100ms)
  }

  tab.point_at(css(".replies button:first-child"), 40.0, 35.0)
  wait(200ms)
  tab.pointer_down()
  tab.pointer_up()
  expect tab.texts(css(".operator h2")) == ["The line has gone dead."]
}

test "in a window of any shape, a line that dies moves no control, and its card covers none" {
  set_time_limit(180s)
  tab = open_tab("/")
  dial(tab)
  width = each(320, 568, 740, 915, 1280)
  controls = css("header button, .replies, .drop")
  for height in [260, 300, 340, 390, 450, 510, 520, 600, 800] {
    tab.resize(width, height)
    tab.click("Drop the coin")
    wait(1s * seconds_bought(tab) - 100ms)
    places = tab.bounding_boxes(controls)
    wait(200ms)
    expect tab.bounding_boxes(controls) == places

    card = tab.bounding_box(css(".operator"))
    expect card.y >= 0.0 and card.y + card.height <= F64(height)
    expect not places.any(place => place.overlaps(card))
    tab.click("None")
  }
}

// Has Stet quote a name that was being typed, in a notice that stays until it's dismissed.
fn raise_a_notice(tab: BrowserTab) {
  add_caller(tab, "Bo")
  without_ann = saved_text(tab)
  add_caller(tab, "Ann")
  tab.click("Phone book")
  tab.click("Rename Ann")
  tab.type("New name for Ann", "Annie")
  store_text(tab, without_ann)  // As if another tab had removed her.
  tab.press("x")
  tab.click("Close")
}

// Pointing at a place fails if something else is there.
fn expect_nothing_covered(tab: BrowserTab) {
  for target in controls(tab) + [css(".worth strong")] {
    box = tab.bounding_box(target)
    for down in [0.2, 0.8] { tab.point_at(target, box.width / 2.0, box.height * down) }
  }
}

test "no notice covers a call's controls or the coin's seconds, and none is lost" {
  set_time_limit(120s)
  (width, height) = each((390, 800), (360, 640), (568, 320), (1280, 800))
  tab = open_tab("/")
  raise_a_notice(tab)
  expect tab.has_text(css("#notices"), "Annie")
  tab.resize(width, height)
  tab.set_storage_full(true)
  tab.press_in("Call Aunt Dot", "enter")
  expect_nothing_covered(tab)
  tab.press("space")
  tab.click("Mute")
  play_coins(tab, [90])
  wait(6s)
  expect_nothing_covered(tab)
  tab.click("Hang up")
  expect tab.has_text(css("#notices"), "Annie")
}

test "a double click on the goodbye doesn't throw the bill away" {
  set_time_limit(120s)
  tab = open_tab("/")
  start_call(tab)
  tab.resize(1000, 738)  // At this size, the bill's button appears where the goodbye was.
  play_coins(tab, uneven_call[..8])
  wait(5s)
  tab.point_at("Say goodbye", 10.0, 30.0)
  tab.double_click("Say goodbye")
  expect tab.count(css(".again:hover")) == 1
}

fn expect_timings_beside_their_talk(tab: BrowserTab, bill: Str) {
  names = tab.bounding_boxes(css("{bill} .summary b"))
  timings = tab.bounding_boxes(css("{bill} .summary small"))
  expect names.size == 9 and timings.size == 9
  for i, name in names {
    expect timings[i].x >= name.x + name.width - 1.0 and (timings[i].y - name.y).abs() < 3.0
  }
}

test "at 1280 by 800 each coin's timing is beside its talk, on a new bill and a reopened one" {
  set_time_limit(120s)
  tab = open_tab("/")
  start_call(tab)

  // The second call has the longest line, which is "Questions well timed".
  play_by_talk(tab, gossip: 90, questions: each(80, 90), silence: 60)
  tab.resize(1280, 800)
  expect_timings_beside_their_talk(tab, ".bill")
  tab.click("Your bills")
  open_bill(tab, 1)
  expect_timings_beside_their_talk(tab, "dialog")
  reopen_bill(tab)
  expect_timings_beside_their_talk(tab, "dialog")
}
