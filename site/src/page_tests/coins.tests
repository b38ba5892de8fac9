// Dropping a coin, the time that it buys, and the line dying.
import test_tabs { css, open_tab, wait }
import ./player { dial, seconds_bought, start_call }

with test_tabs

test "the phone states what each coin buys" {
  tab = open_tab("/")
  expect tab.texts(css(".rates text"))[1..]
    == ["COPPER", "10 SEC", "SILVER", "15 SEC", "BRASS", "20 SEC"]
}

test "coins leave the shelf in order, and each buys what's stamped on it" {
  tab = open_tab("/")
  dial(tab)
  shelf = tab.texts(css(".purse text"))
  expect shelf.size == 9 and "{seconds_bought(tab)}" == shelf[0]
  tab.click("Drop the coin")
  for i, worth in shelf {
    expect "{seconds_bought(tab)}" == worth and tab.texts(css(".purse text")) == shelf[i + 1..]
    wait(2s)
    tab.click(if i < 8 { "Drop the next coin" } else { "Say goodbye" })
  }

  expect tab.is_visible("Make another call")
}

test "a coin can be picked straight off the shelf" {
  tab = open_tab("/")
  dial(tab)
  tab.click(css(".purse g:first-child"))
  expect tab.is_visible("8 coins left")
}

test "a click on the shelf drops the coin that was clicked, or none" {
  tab = open_tab("/")
  dial(tab)
  for _ in 0..9 {
    shelf = tab.texts(css(".purse text"))
    for place in 2..=shelf.size {
      tab.click(css(".purse g:nth-child({place})"))
      expect tab.texts(css(".purse text")) == shelf
    }

    tab.click(css(".purse g:first-child"))
    expect "{seconds_bought(tab)}" == shelf[0] and tab.texts(css(".purse text")) == shelf[1..]
    wait(2s)
  }
}

test "time starts with the coin, and the line dies when it has run out" {
  tab = open_tab("/")
  dial(tab)
  wait(1m)
  tab.click("Drop the coin")
  wait(1s * seconds_bought(tab) - 1ms)
  expect not tab.is_visible("The line has gone dead.")
  wait(1ms)
  expect tab.is_visible("The line has gone dead.")
}

test "a press that comes too late takes no coin, and doesn't answer the operator" {
  tab = open_tab("/")
  start_call(tab)
  wait(1s * seconds_bought(tab) + 100ms)
  tab.press("space")
  tab.press("enter")
  expect tab.is_visible("The line has gone dead.") and tab.is_visible("8 coins left")
  tab.click("2 s")
  expect tab.is_visible("I’m holding the line.") and tab.is_focused("Drop the coin")
}

test "a double click or a held key drops one coin" {
  tab = open_tab("/")
  start_call(tab)
  wait(2s)
  tab.double_click("Drop the next coin")
  expect tab.is_visible("7 coins left")
  for key in ["space", "enter"] {
    wait(2s)
    tab.key_down(key)
    wait(2s)
    tab.key_repeat(key)
    tab.key_up(key)
  }

  expect tab.is_visible("5 coins left")
}
