#!/usr/bin/env python3
"""Kills a real Chromium two seconds after a change to the phone book, and looks for the change."""
import os
import tempfile
import time

from chromium import Browser, serve

ADDRESS = serve(os.environ["SITE"])

# Lets a test skip to a moment of a coin. The page's timers keep to real time.
SKIPPING_CLOCK = """{
  const real_now = performance.now.bind(performance);
  let skipped = 0, pressed_at = 0;
  performance.now = () => real_now() + skipped;
  window.press_at = share => {
    const coin_ms = 1000 * parseInt(document.querySelector(".worth strong").innerText);
    skipped += Math.max(pressed_at + share * coin_ms - performance.now(), 0);
    pressed_at = performance.now();
    document.querySelector(".drop").click();
  };
}"""


def open_page(browser):
    browser.send("Page.addScriptToEvaluateOnNewDocument", source=SKIPPING_CLOCK)
    browser.visit(ADDRESS)
    browser.wait_for("document.querySelector('.calling')")


def play(browser, coins):
    browser.click("Call Aunt Dot")
    for i, share in enumerate([0] + [0.9] * coins):
        browser.wait_for(f"document.querySelector('header p')?.innerText.startsWith('{9 - i} coin')")
        browser.run(f"press_at({share})")


def bill_and_findings(browser):
    browser.wait_for("document.querySelectorAll('.receipt tbody tr').length == 9")
    return browser.texts(".receipt, .findings")


def a_finished_bill_outlasts_a_crash(profile):
    with Browser(profile) as browser:
        open_page(browser)
        play(browser, 9)
        first_shown = bill_and_findings(browser)
        time.sleep(2)

    with Browser(profile) as browser:
        open_page(browser)
        browser.click("Your bills")
        browser.click("Aunt Dot")
        [row] = browser.texts(".calls tbody tr")
        assert row.endswith("Well timed 9 of 9") and "Unfinished" not in row, row
        assert bill_and_findings(browser) == first_shown


for check in [a_finished_bill_outlasts_a_crash]:
    with tempfile.TemporaryDirectory(ignore_cleanup_errors=True) as folder:
        check(folder)
