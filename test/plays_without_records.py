#!/usr/bin/env python3
"""A browser that refuses its records, or never answers, still opens old pictures and plays."""
import sys

sys.dont_write_bytecode = True
from support.chromium import NEVER_ANSWERS, REFUSES, Tab, new_browser, old_collection, serve_site

site = serve_site()
for fault in [REFUSES, NEVER_ANSWERS]:
    with new_browser() as browser:
        tab = Tab(browser, site, old_collection(prism=(110, -135)) + fault)
        tab.expect_text("1 of 9 stones solved")
        tab.run("await aim('The Kite', 10, -35); await flash()")
        tab.expect_text("2 of 9 stones solved")
        if fault == REFUSES:
            tab.expect_text("couldn't be saved")
        tab.run("await press('Close'); await ask_to_forget('The Prism'); await press('Forget it')")
        tab.expect_text("1 of 9 stones solved")
        tab.expect_text("picture may come back")
