#!/usr/bin/env python3
"""Tabs forget pictures at the same instant, and the browser is killed. Just those stay forgotten,
even if the browser later refuses its records, or never answers."""
import sys
import time

sys.dont_write_bytecode = True
from support.chromium import (HAS_SAVED, NEVER_ANSWERS, REFUSES, Browser, Tab, new_profile,
                              old_collection, serve_site)

FORGOTTEN = ["The Prism", "The Shard", "The Kite"]

# Every tab is given the old collection, since a kill can lose what a test has put there.
OLD_COLLECTION = old_collection(prism=(110, -135), shard=(231, -135), kite=(10, -35), brilliant=(6, -1))


def expect_one_left(tab):
    tab.expect_text("1 of 9 stones solved")
    tab.expect("document.getElementById('picture-4') != null", "The Brilliant has no picture")


site = serve_site()
with new_profile() as profile:
    with Browser(profile) as browser:
        tabs = [Tab(browser, site, OLD_COLLECTION) for _ in FORGOTTEN]
        tabs[0].run("await aim('The Prism', 110, -134); await flash()")
        for tab, stone in zip(tabs, FORGOTTEN):
            tab.expect_text("4 of 9 stones solved")
            tab.run(f"await ask_to_forget({stone!r})")

        instant = time.time() * 1000 + 1000
        for tab in tabs:
            tab.run(f"setTimeout(() => press('Forget it'), {instant} - Date.now())")
        for tab in tabs:
            expect_one_left(tab)
            tab.expect(HAS_SAVED, "a save never ended")

    with Browser(profile) as browser:
        for fault in ["", REFUSES, NEVER_ANSWERS]:
            expect_one_left(Tab(browser, site, OLD_COLLECTION + fault))
