import test_tabs { css, wait }
import ../player { dialed, seconds_bought }

with test_tabs

test "on a phone held sideways, a late click on a reply doesn't answer the operator" {
  set_time_limit(120s)
  tab = dialed()
  tab.resize(740, 340)
  tab.click("Drop the coin")
  wait(1s * seconds_bought(tab) - 100ms)
  tab.point_at(css(".replies button:first-child"), 40.0, 35.0)
  wait(200ms)
  tab.pointer_down()
  tab.pointer_up()
  expect tab.texts(css(".operator h2")) == ["The line has gone dead."]
}
