// Who speaks, and when. stories.tests has the gossip.
import test_tabs { css, open_tab, wait }
import ./player { activity_now, dial, let_coin_run_out, replies, start_call, transcript }

with test_tabs

test "the relative who was called is the one who answers" {
  tab = open_tab("/")
  dial(tab, "Grandpa Len")
  expect tab.texts(css("h1")) == ["Grandpa Len"] and transcript(tab).is_empty()
  tab.click("Drop the coin")
  expect transcript(tab)[0].starts_with("Who’s that?")
}

test "nobody can speak on a dead line" {
  tab = open_tab("/")
  start_call(tab)
  let_coin_run_out(tab)
  before = transcript(tab)
  tab.press("1")
  wait(1m)
  expect transcript(tab) == before and replies(tab).is_empty()
}

test "the bill names the kind of talk that each coin really paid for" {
  tab = open_tab("/")
  start_call(tab)
  var heard = List<Text>()
  for number in 1..=9 {
    heard.push("{number}. {activity_now(tab).title}")
    wait(5s)
    tab.press("space")
  }

  expect tab.texts(css(".summary b")) == heard
}
