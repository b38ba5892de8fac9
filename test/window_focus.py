#!/usr/bin/env python3
"""Checks that presses of Tab void no coin, and that the window's losing the focus then still does."""
import os
import tempfile

from chromium import Browser, serve

SHIFT = 8

with tempfile.TemporaryDirectory(ignore_cleanup_errors=True) as profile, Browser(profile) as browser:
    browser.visit(serve(os.environ["SITE"]))
    browser.click("Call Aunt Dot")
    browser.click("Drop the coin")
    for modifiers in [0] * 10 + [SHIFT] * 10:
        for kind in ["keyDown", "keyUp"]:
            browser.send("Input.dispatchKeyEvent", type=kind, key="Tab", windowsVirtualKeyCode=9,
                         modifiers=modifiers)
    assert browser.texts("header p") == ["8 coins left"], "Tab voided the coin."

    # Each window of a headless browser keeps its focus, but a frame is a window that can take it.
    browser.run("document.body.appendChild(document.createElement('iframe')).contentWindow.focus()")
    browser.wait_for("document.querySelector('.operator h2')?.innerText == 'That coin is void.'")
