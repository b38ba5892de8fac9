import test_tabs { css, open_tab }

test "the phone states what each coin buys" with test_tabs {
  tab = open_tab("/")
  expect tab.texts(css(".rates text"))[1..]
    == ["COPPER", "10 SEC", "SILVER", "15 SEC", "BRASS", "20 SEC"]
  expect tab.texts(css(".purse text")) == ["10", "15", "20"]
}
