#!/usr/bin/env python3
"""Kills a real Chromium two seconds after a change to the phone book, and looks for the change."""
import json
import os
import tempfile
import time

from chromium import Browser, serve, wait_until

ADDRESS = serve(os.environ["SITE"])

# Lets a test skip to a moment of a coin. The page's timers keep to real time while `haste` is 1.
SKIPPING_CLOCK = """{
  const real_now = performance.now.bind(performance);
  let skipped = 0, pressed_at = 0;
  performance.now = () => real_now() + skipped;
  const real_timeout = setTimeout;
  window.haste = 1;
  window.setTimeout = (work, ms = 0, ...rest) => real_timeout(work, ms / haste, ...rest);
  window.press_at = share => {
    const coin_ms = 1000 * parseInt(document.querySelector(".worth strong").innerText);
    skipped += Math.max(pressed_at + share * coin_ms - performance.now(), 0);
    pressed_at = performance.now();
    document.querySelector(".drop").click();
  };
}"""


def open_page(browser):
    browser.send("Page.addScriptToEvaluateOnNewDocument", source=SKIPPING_CLOCK)
    browser.visit(ADDRESS)
    browser.wait_for("document.querySelector('.calling')")


def play(browser, coins):
    browser.click("Call Aunt Dot")
    for i, share in enumerate([0] + [0.9] * coins):
        browser.wait_for(f"document.querySelector('header p')?.innerText.startsWith('{9 - i} coin')")
        browser.run(f"press_at({share})")


def bill_and_findings(browser):
    browser.wait_for("document.querySelectorAll('.receipt tbody tr').length == 9")
    return browser.texts(".receipt, .findings")


def a_finished_bill_outlasts_a_crash(profile):
    with Browser(profile) as browser:
        open_page(browser)
        play(browser, 9)
        first_shown = bill_and_findings(browser)
        time.sleep(2)

    with Browser(profile) as browser:
        open_page(browser)
        browser.click("Your bills")
        browser.click("Aunt Dot")
        [row] = browser.texts(".calls tbody tr")
        assert row.endswith("Well timed 9 of 9") and "Unfinished" not in row, row
        assert bill_and_findings(browser) == first_shown


def saved_books(browser):
    """Each different phone book that the browser holds, under whatever key."""
    texts = {it[it.index("{"):] for it in browser.run("Object.values(localStorage)") if '"callers"' in it}
    return [json.loads(text)["book"] for text in texts]


def enter_name(browser, name):
    browser.wait_for("document.querySelector('input')")
    browser.run("{ const field = document.querySelector('input'); field.focus(); field.select() }")
    browser.send("Input.insertText", text=name)
    browser.run("document.activeElement.form.requestSubmit()")


def click_through(browser, *labels):
    for label in labels:
        browser.click(label)


def add(browser):
    browser.click("Phone book")
    enter_name(browser, "Ann")


def rename(browser):
    click_through(browser, "Phone book", "Rename Me")
    enter_name(browser, "Jo")


def choose(browser):
    click_through(browser, "Phone book", "Call as Me")


def remove(browser):
    click_through(browser, "Phone book", "Remove Ann", "Remove")


def forget(browser):
    click_through(browser, "See your inner clock", "Forget my calls", "Forget")


def stop_the_coin(browser):
    browser.run("dispatchEvent(new Event('blur'))")
    browser.wait_for("document.querySelector('.operator')")


def make_a_reading(browser):
    play(browser, 1)
    stop_the_coin(browser)


def hear_gossip(browser):
    browser.click("Call Uncle Monty")
    # Presses on until a coin is gossip, while the conversation's pauses pass quickly.
    browser.run("window.haste = 50")
    for _ in range(8):
        browser.wait_for("document.querySelector('.drop')")
        browser.run("press_at(0.5)")
        time.sleep(0.5)
        if any(caller["gossip"] for book in saved_books(browser) for caller in book["callers"]):
            break
    else:
        raise AssertionError("No gossip was saved.")
    browser.run("window.haste = 1")
    stop_the_coin(browser)


def each_change_outlasts_a_crash(profile, changes, first_book=None):
    """After each crash, the browser has to hold and show the book as it was, and hold no other."""
    with Browser(profile) as browser:
        browser.visit(ADDRESS + "coin.svg")
        if first_book:
            text = json.dumps({"stet_version": 2, "book": first_book}, separators=(",", ":"))
            browser.run(f"localStorage.account = {json.dumps(text)}")
        browser.quit()

    book, lost = first_book, "The first book didn't carry over."
    for change in changes + [None]:
        with Browser(profile) as browser:
            open_page(browser)
            if book:
                wait_until(lambda: saved_books(browser) == [book], lost)
                [name] = [it["name"] for it in book["callers"] if it["id"] == book["chosen_id"]]
                wait_until(lambda: browser.texts(".calling strong") == [name], lost)
            if change:
                change(browser)
                time.sleep(2)
                [changed] = saved_books(browser)
                assert changed != book, f"{change.__name__} changed nothing."
                book, lost = changed, f"A crash took back {change.__name__}."


def a_save_with_no_room_for_its_copy_is_reported(profile):
    with Browser(profile) as browser:
        open_page(browser)
        add(browser)
        browser.wait_for("localStorage.account")
        browser.run("""for (let size = 1 << 22; size > 0; size >>= 1) {
            try { localStorage.filler = (localStorage.filler ?? "") + "x".repeat(size) } catch {}
        }""")
        # Another caller takes about 45 characters in the book, and as many in its copy.
        browser.run("localStorage.filler = localStorage.filler.slice(65)")
        enter_name(browser, "Bo")
        browser.wait_for("document.querySelector('dialog [role=alert]')?.innerText.includes('couldn')")
        assert '"Bo"' in browser.run("localStorage.account")


# As the page saved it before it kept a copy for crashes. Its calls are from before the phone book.
READINGS_ONLY = {"earlier": [{"activity": "gossip", "felt_ms": 10000, "real_ms": 9000}]}
BOOK_BEFORE_CRASH_COPY = {
    "callers": [{"id": id, "name": name, "calls": [READINGS_ONLY], "gossip": []}
                for id, name in enumerate(["Me", "Ann"])],
    "chosen_id": 1,
    "next_id": 2,
}

for check, *arguments in [
    (a_finished_bill_outlasts_a_crash,),
    (each_change_outlasts_a_crash, [add, make_a_reading, hear_gossip, choose, rename, remove]),
    (each_change_outlasts_a_crash, [forget], BOOK_BEFORE_CRASH_COPY),
    (a_save_with_no_room_for_its_copy_is_reported,),
]:
    with tempfile.TemporaryDirectory(ignore_cleanup_errors=True) as folder:
        check(folder, *arguments)
