// What a crash took comes back from its copy. test/crash.py tries that in a real browser.
import test_tabs { BrowserTab }
import ./past_saves { expect_anns_call, open_tab_on, saved_before_crash_copy }
import ./player { add_caller, choose_caller, fresh_start, who_is_calling }

with test_tabs

// Takes steps, and then undoes their saves as a crash would. Stet puts back just those in :unsent,
// either before the page has started or after.
fn crash_after(tab: BrowserTab, steps: fn()) {
  on_disk = Map.of(tab.stored_keys(:local), key => (key, tab.stored(:local, key)))
  steps()
  copies = tab.stored_keys(:unsent).map(key => (key, tab.stored(:unsent, key)))
  for key in tab.stored_keys(:local) {
    tab.store(:local, key, on_disk.get(key) else none, is_heard: false)
  }

  is_late = each(false, true)
  if is_late {
    for (key, _) in copies { tab.store(:unsent, key, none, is_heard: false) }
  }

  tab.reload()
  if is_late {
    for (key, text) in copies { tab.store(:unsent, key, text) }
  }
}

test "a change comes back after a crash, and so does one after that" {
  tab = open_tab_on(saved_before_crash_copy)
  crash_after(tab, () => {
    for name in ["Bo", "Cy"] { add_caller(tab, name) }
  })

  expect who_is_calling(tab) == "Cy"
  crash_after(tab, () => choose_caller(tab, "Ann"))
  expect_anns_call(tab)
}

test "a damaged book is still set aside if a crash undoes the new one's first save" {
  tab = open_tab_on("\{")
  crash_after(tab, () => add_caller(tab, "Ann"))
  expect who_is_calling(tab) == "Ann" and not tab.is_visible(fresh_start)
  expect tab.stored(:local, "account.unread") == "\{"
}

test "a damaged book is still reported if there's no room to put back its copy" {
  tab = open_tab_on("\{")
  tab.store(:unsent, "account.copy", "1 {saved_before_crash_copy}", is_heard: false)
  tab.set_storage_full(true)
  tab.reload()
  expect tab.is_visible(fresh_start)
  tab.set_storage_full(false)
  tab.reload()
  expect not tab.is_visible(fresh_start)
  expect_anns_call(tab)
}
