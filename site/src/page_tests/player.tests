// What a player does, and then what they see, for all the page tests to share.
import test_tabs { BrowserTab, becomes_true, css, open_tab, wait }
import ../rules/purse { Activity }
import ../talk/relatives { Relative }

// What a player does.

// Goes from a new bill to the first screen, and does nothing if the tab is there already.
fn go_to_first_screen(tab: BrowserTab) {
  if tab.is_visible("Make another call") { tab.click("Make another call") }
}

// Chooses a relative, and drops no coin. Sound moves a test to Chromium, which is far slower, so
// this mutes it unless it's told not to.
pub fn dial(tab: BrowserTab, relative: Str = "Aunt Dot", mutes: Bool = true) {
  go_to_first_screen(tab)
  tab.click("Call {relative}")
  if mutes and not is_muted(tab) { tab.click("Mute") }
}

// Dials, and drops the first coin.
pub fn start_call(tab: BrowserTab, relative: Str = "Aunt Dot") {
  dial(tab, relative)
  tab.click("Drop the coin")
}

// Lets the running coin get to within `margin` of its end, and then moves on.
pub fn press_with(tab: BrowserTab, margin: Duration) {
  wait(1s * seconds_bought(tab) - margin)
  tab.press("space")
}

// Plays one coin for each percentage, and moves on from it once that much of its time has gone.
pub fn play_coins(tab: BrowserTab, percents: [Int]) {
  for percent in percents {
    press_with(tab, 10ms * seconds_bought(tab) * (100 - percent))
  }
}

// Plays nine coins to Aunt Dot, with a percentage for each kind of talk.
pub fn play_by_talk(tab: BrowserTab, gossip: Int, questions: Int, silence: Int) {
  for _ in 0..9 {
    play_coins(tab, [[gossip, questions, silence][Int(activity_now(tab))]])
  }
}

// A test's first call always has its activities in the same order. In this one, a minute of gossip
// feels like 75, 80 and 66.7 seconds, of questions like 62.5, 61.2 and 63.2, and of silence like
// 100, 120 and 93.8.
pub const uneven_call = [80, 96, 60, 75, 50, 98, 64, 90, 95]

pub fn let_coin_run_out(tab: BrowserTab) { wait(1s * seconds_bought(tab)) }

// Lets a coin that has just dropped run out, and answers the operator. It drops no other coin.
pub fn get_cut_off(tab: BrowserTab, answer: Str) {
  let_coin_run_out(tab)
  tab.click(answer)
}

// Leaves the tab, and comes back.
pub fn leave_tab(tab: BrowserTab, away_for: Duration = 0s) {
  tab.hide()
  wait(away_for)
  tab.show()
}

// Leaves the tab to take steps in a new one, and comes back. It returns the new tab.
pub fn in_another_tab(tab: BrowserTab, steps: fn(BrowserTab)) -> BrowserTab {
  tab.hide()
  other = open_tab("/")
  steps(other)
  tab.show()
  other
}

// Leaves the tab during this many coins in a row, and drops the next coin each time.
pub fn void_coins(tab: BrowserTab, count: Int) {
  for _ in 0..count {
    leave_tab(tab)
    tab.press("space")
  }
}

// Opens a row of "Your bills", which has to be showing. The newest is row 1.
pub fn open_bill(tab: BrowserTab, row: Int) {
  tab.click(css(".calls tbody tr:nth-child({row}) button"))
}

// Reloads the page, and opens a bill from what was saved.
pub fn reopen_bill(tab: BrowserTab, row: Int = 1) {
  tab.reload()
  tab.click("Your bills")
  open_bill(tab, row)
}

// Says yes to "Forget my calls". If that isn't showing, it opens the dialog and closes it again.
pub fn forget_calls(tab: BrowserTab) {
  is_showing = tab.is_visible("Forget my calls")
  if not is_showing { tab.click("See your inner clock so far") }
  tab.click("Forget my calls")
  tab.click("Forget")
  if not is_showing { tab.click("Close") }
}

pub fn in_phone_book(tab: BrowserTab, steps: fn()) {
  go_to_first_screen(tab)
  tab.click("Phone book")
  steps()
  tab.click("Close")
}

pub fn add_caller(tab: BrowserTab, name: Str) {
  in_phone_book(tab, () => {
    tab.type("New caller", name)
    tab.click("Add")
  })
}

pub fn choose_caller(tab: BrowserTab, name: Str) {
  in_phone_book(tab, () => tab.click("Call as {name}"))
}

// What they see during a call.

pub fn is_muted(tab: BrowserTab) -> Bool {
  pressed = tab.attribute("Mute", "aria-pressed")
  expect pressed == "true" or pressed == "false"
  pressed == "true"
}

pub fn seconds_bought(tab: BrowserTab) -> Int {
  tab.texts(css(".worth strong"))[0].cut(' ').0.to_int() else panic("no seconds are stated")
}

pub fn transcript(tab: BrowserTab) -> List<Text> { tab.texts(css(".transcript p")) }

pub fn last_said(tab: BrowserTab) -> Text { transcript(tab).last() else "" }

// The kind of talk that a coin to Aunt Dot has just begun with.
pub fn activity_now(tab: BrowserTab) -> Activity {
  (manner, words) = (Relative.dot.manner(), last_said(tab))
  if manner.errands.any(errand => words.ends_with(errand.excuse)) { return :silence }
  if manner.question_leads.any(lead => words.ends_with(lead)) { :questions } else { :gossip }
}

pub fn replies(tab: BrowserTab) -> List<Text> { tab.texts(css(".replies button span")) }

pub fn wait_for_replies(tab: BrowserTab) -> List<Text> {
  expect becomes_true(9s, () => not replies(tab).is_empty())
  replies(tab)
}

// The call's available controls, in the order that they're shown.
pub fn controls(tab: BrowserTab) -> List<Text> {
  var found: List<Text> = ["Mute"]
  if tab.is_enabled("Hang up") { found.push("Hang up") }
  for place in 1..=replies(tab).size { found.push(css(".replies button:nth-of-type({place})")) }

  found + [css(".drop")]
}

// Presses Tab ten times and Shift+Tab ten times. Each press but the first has to go to the next
// control round.
pub fn expect_to_go_round(tab: BrowserTab, is_back_first: Bool) {
  stops = controls(tab)
  var last: Int? = none
  for is_back in List.filled(10, is_back_first) + List.filled(10, not is_back_first) {
    tab.press(if is_back { "shift+tab" } else { "tab" })
    at = stops.find_where(control => tab.is_focused(control))
    expect at is not none and tab.count(css(".operator")) == 0
    if last is some(was) {
      expect at == (was + if is_back { -1 } else { 1 }).floor_mod(stops.size)
    }

    last = at
  }
}

// What they see on a bill, and beside it.

pub fn stamp(tab: BrowserTab) -> Text { tab.texts(css(".stamp")).join("") }

// The coins on the page of the bill that's showing.
pub fn bill_lines(tab: BrowserTab) -> List<Text> { tab.texts(css(".receipt tbody tr")) }

// The rows under the coins, such as "Wasted 13.500 s".
pub fn totals(tab: BrowserTab) -> List<Text> { tab.texts(css(".receipt dl div")) }

// The figure in the row that has this label, if the bill has that row.
pub fn total(tab: BrowserTab, label: Str) -> Text? {
  rows = totals(tab)
  figures = rows.filter_map(row => Text(try row.strip_prefix("{label} ")))
  expect not rows.is_empty() and figures.size <= 1
  figures.first()
}

// How long a real minute felt during gossip, questions and silence.
pub fn felt_minutes(tab: BrowserTab) -> List<Text> { tab.texts(css(".stopwatch")) }

// A test's clock starts at 9:00 UTC on this day.
pub const today = "Mar 1, 2027"

// The rows of "Your bills", which has to be showing.
pub fn listed_calls(tab: BrowserTab) -> List<Text> { tab.texts(css(".calls tbody tr")) }

// The names in the phone book, which has to be showing.
pub fn caller_names(tab: BrowserTab) -> List<Text> { tab.texts(css(".entry .name")) }

// What they see on the first screen, or in a dialog that's opened from it and closed again.

pub const fresh_start = "The saved phone book couldn't be read, so this is a new one."

pub fn who_is_calling(tab: BrowserTab) -> Text { tab.texts(css(".calling strong")).join("") }

pub const one_call = "From 1 call saved in this browser."

// The caller's name, how many calls are pooled and their felt minutes.
pub fn pooled(tab: BrowserTab) -> List<Text> {
  if not tab.is_visible("See your inner clock so far") { return [] }
  tab.click("See your inner clock so far")
  shown = tab.texts(css(".whose strong, .stopwatch, dialog .row span"))
  tab.click("Close")
  shown
}

// The rows of "Your bills".
pub fn bills(tab: BrowserTab) -> List<Text> {
  tab.click("Your bills")
  rows = listed_calls(tab)
  tab.click("Close")
  rows
}

// How many stories each relative's card says have been heard.
pub fn cards(tab: BrowserTab) -> List<Int> {
  tab.texts(css(".relatives .heard")).map(text => {
    (text.strip_suffix(" of 8 stories heard") else text).to_int() else panic("a card says {text}")
  })
}
