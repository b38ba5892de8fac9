// Steps that the page tests share.
import test_tabs { BrowserTab, css, open_tab, wait }

pub fn dialed() -> BrowserTab {
  tab = open_tab("/")
  tab.click("Call Aunt Dot")
  tab
}

pub fn connected() -> BrowserTab {
  tab = dialed()
  tab.click("Drop the coin")
  tab
}

pub fn seconds_bought(tab: BrowserTab) -> Int {
  tab.texts(css(".worth strong"))[0].cut(' ').0.to_int() else panic("no seconds are stated")
}

// Lets the running coin get to within `margin` of its end, and then moves on.
pub fn press_with(tab: BrowserTab, margin: Duration) {
  wait(1s * seconds_bought(tab) - margin)
  tab.press("space")
}
