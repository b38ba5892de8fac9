// What past pages saved, oldest first, and ways to put it in a browser and read it back. Players
// still have such texts, so never edit one to suit the code, or make one with the page's encoder.
import json
import test_tabs { BrowserTab, open_blank_tab }
import ./player { bills, cards, who_is_calling }
import ../rules/inner_clock { Reading }
import ../rules/phone_book { PhoneBook }

// From the page that had no phone book, and kept only readings. It has one call of three coins.
pub const saved_before_phone_book = concat([
  `{"calls":[[{"activity":"gossip","felt_ms":15000,"real_ms":13500},`,
  `{"activity":"questions","felt_ms":20000,"real_ms":16000},`,
  `{"activity":"silence","felt_ms":10000,"real_ms":6000}]]}`,
]).utf8_lossy()

// The text that such a page would have saved for these calls.
pub fn as_saved_before_phone_book(calls: [List<Reading>]) -> Text {
  lists = calls.map(readings => "[{readings.map(as_saved_reading).join(",")}]")
  `{"calls":[` + lists.join(",") + "]}"
}

fn as_saved_reading(reading: Reading) -> Text {
  name = ["gossip", "questions", "silence"][Int(reading.activity)]
  "\{\"activity\":\"{name}\",\"felt_ms\":{reading.felt_ms},\"real_ms\":{reading.real_ms}}"
}

test "made-up calls are written just as the page before the phone book wrote them" {
  readings: List<Reading> = [
    Reading { activity: :gossip, felt_ms: 15_000, real_ms: 13_500 },
    Reading { activity: :questions, felt_ms: 20_000, real_ms: 16_000 },
    Reading { activity: :silence, felt_ms: 10_000, real_ms: 6000 },
  ]
  expect as_saved_before_phone_book([readings]) == saved_before_phone_book
}

// No page saved this. It's in the same format, but its reading took no real time.
pub const damaged_before_phone_book = `{"calls":[[{"activity":"gossip","felt_ms":5,"real_ms":0}]]}`

// In the format of the first page to keep stories. Jo is halfway through Aunt Dot's third story.
pub const saved_mid_story = concat([
  `{"stet_version":2,"book":{"callers":[{"id":4,"name":"Jo","calls":[],"gossip":[["dot",`,
  `{"not_begun":[0,2,5,6,7],"place":{"story":3,"line":2,"seed":1002068338919},`,
  `"is_later_round":false}]]}],"chosen_id":4,"next_id":5}}`,
]).utf8_lossy()

// From the page whose bills had no "Costliest talk". In its one call, gossip was pressed at 90%,
// questions at 80% and silence at 60%.
pub const saved_before_costliest_talk = concat([
  `{"stet_version":2,"book":{"callers":[{"id":0,"name":"Me","calls":[{"billed":{`,
  `"id":653884383304311,"at":"2027-03-01T09:00:13.500252Z","bill":{"relative":"dot","charges":[`,
  `{"turn":{"coin":"silver","activity":"gossip"},"ending":"in_time",`,
  `"used_ms":13500,"wasted_ms":1500},`,
  `{"turn":{"coin":"brass","activity":"questions"},"ending":"in_time",`,
  `"used_ms":16000,"wasted_ms":4000},`,
  `{"turn":{"coin":"copper","activity":"silence"},"ending":"in_time",`,
  `"used_ms":6000,"wasted_ms":4000},`,
  `{"turn":{"coin":"brass","activity":"gossip"},"ending":"in_time",`,
  `"used_ms":18000,"wasted_ms":2000},`,
  `{"turn":{"coin":"silver","activity":"silence"},"ending":"in_time",`,
  `"used_ms":9000,"wasted_ms":6000},`,
  `{"turn":{"coin":"copper","activity":"questions"},"ending":"in_time",`,
  `"used_ms":8000,"wasted_ms":2000},`,
  `{"turn":{"coin":"brass","activity":"silence"},"ending":"in_time",`,
  `"used_ms":12000,"wasted_ms":8000},`,
  `{"turn":{"coin":"copper","activity":"gossip"},"ending":"in_time",`,
  `"used_ms":9000,"wasted_ms":1000},`,
  `{"turn":{"coin":"silver","activity":"questions"},"ending":"in_time",`,
  `"used_ms":12000,"wasted_ms":3000}],`,
  `"right_answers":0,"wrong_answers":0,"is_finished":true}}}],`,
  `"gossip":[["dot",{"not_begun":[0,1,2,4,5,6],"place":{"story":7,"line":3,"seed":1002068338919},`,
  `"is_later_round":false}]]}],"chosen_id":0,"next_id":1}}`,
]).utf8_lossy()

// From the page that kept no copy for crashes, with two calls of Me's and one of Ann's.
pub const saved_before_crash_copy = concat([
  `{"stet_version":2,"book":{"callers":[{"id":0,"name":"Me","calls":[`,
  `{"billed":{"id":653884383304311,"at":"2027-02-01T09:00:13.500252Z","bill":{"relative":"dot",`,
  `"charges":[{"turn":{"coin":"silver","activity":"gossip"},"ending":"in_time",`,
  `"used_ms":13500,"wasted_ms":1500},{"turn":{"coin":"brass","activity":"questions"},`,
  `"ending":"in_time","used_ms":10000,"wasted_ms":10000}],`,
  `"right_answers":0,"wrong_answers":0,"is_finished":true}}},`,
  `{"billed":{"id":496569571063251,"at":"2027-02-02T09:00:32.500252Z","bill":{"relative":"monty",`,
  `"charges":[{"turn":{"coin":"copper","activity":"silence"},"ending":"in_time",`,
  `"used_ms":9000,"wasted_ms":1000}],"right_answers":0,"wrong_answers":0,"is_finished":false}}}],`,
  `"gossip":[["dot",{"not_begun":[0,1,2,4,5],"place":{"story":3,"line":3,"seed":1002068338919},`,
  `"is_later_round":false}]]},{"id":1,"name":"Ann","calls":[`,
  `{"billed":{"id":420862061630016,"at":"2027-02-03T09:00:46.750252Z","bill":{"relative":"len",`,
  `"charges":[{"turn":{"coin":"silver","activity":"questions"},"ending":"in_time",`,
  `"used_ms":14250,"wasted_ms":750}],"right_answers":0,"wrong_answers":0,"is_finished":true}}}],`,
  `"gossip":[["len",{"not_begun":[0,1,3,4,5,6],"place":{"story":2,"line":2,"seed":1072414089505},`,
  `"is_later_round":false}]]}],"chosen_id":1,"next_id":2}}`,
]).utf8_lossy()

// The first screen shows that book, with Ann chosen.
pub fn expect_anns_call(tab: BrowserTab) {
  expect who_is_calling(tab) == "Ann" and cards(tab) == [0, 1, 0]
  expect bills(tab) == ["Grandpa Len Feb 3, 2027 Well timed 1 of 1"]
}

// Opens the page in a browser that has this text saved.
pub fn open_tab_on(text: Str) -> BrowserTab {
  tab = open_blank_tab()
  store_text(tab, text)
  tab.visit("/")
  tab
}

// Saves this text as another tab would.
pub fn store_text(tab: BrowserTab, text: Str, is_heard: Bool = true) {
  tab.store(:local, "account", text, is_heard: is_heard)
}

pub fn saved_text(tab: BrowserTab) -> Text {
  tab.stored(:local, "account") else panic("nothing has been saved")
}

pub fn saved_book(tab: BrowserTab) -> PhoneBook {
  json.parse(saved_text(tab)).at("book").decode<PhoneBook>()
}

// Each saved call's felt and real times.
pub fn saved_times(tab: BrowserTab) -> List<List<(Int, Int)>> {
  saved_book(tab)
    .chosen().calls
    .map(call => call.readings().map(it => (Int(it.felt_ms), Int(it.real_ms))))
}
