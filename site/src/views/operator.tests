import test_tabs { css, open_tab, wait }
import ../page_tests/player { dial, replies, seconds_bought }

with test_tabs

test "on a phone held sideways, a late click on a reply doesn't answer the operator" {
  set_time_limit(120s)
  tab = open_tab("/")
  dial(tab)
  tab.resize(740, 340)
  tab.click("Drop the coin")
  wait(1s * seconds_bought(tab) - 100ms)

  // Not every line invites a reply, so it goes on to a coin that ends on one that does.
  while replies(tab).is_empty() {
    tab.press("space")
    wait(1s * seconds_bought(tab) - 100ms)
  }

  tab.point_at(css(".replies button:first-child"), 40.0, 35.0)
  wait(200ms)
  tab.pointer_down()
  tab.pointer_up()
  expect tab.texts(css(".operator h2")) == ["The line has gone dead."]
}

test "in a window of any shape, a line that dies moves no control, and its card covers none" {
  set_time_limit(180s)
  tab = open_tab("/")
  dial(tab)
  width = each(320, 568, 740, 915, 1280)
  controls = css("header button, .replies, .drop")
  for height in [260, 300, 340, 390, 450, 510, 520, 600, 800] {
    tab.resize(width, height)
    tab.click("Drop the coin")
    wait(1s * seconds_bought(tab) - 100ms)
    places = tab.bounding_boxes(controls)
    wait(200ms)
    expect tab.bounding_boxes(controls) == places

    card = tab.bounding_box(css(".operator"))
    expect card.y >= 0.0 and card.y + card.height <= F64(height)
    expect not places.any(place => place.overlaps(card))
    tab.click("None")
  }
}
