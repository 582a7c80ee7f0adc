#!/usr/bin/env python3
"""Some tabs win at the same instant, and then the browser is killed. No picture may be lost."""
import sys
import time

sys.dont_write_bytecode = True
from support.chromium import HAS_SAVED, Browser, Tab, new_profile, serve_site

WINS = [("The Prism", 110, -135), ("The Shard", 231, -135), ("The Kite", 10, -35),
        ("The Brilliant", 6, -1)]


def win_and_kill(address, profile, wins):
    solved = f"{len(wins)} of 9 stones solved"
    with Browser(profile) as browser:
        tabs = [Tab(browser, address) for _ in wins]
        for tab, win in zip(tabs, wins):
            tab.run(f"await aim{win}; await press('Flash'); await slide('Time', 0)")

        instant = time.time() * 1000 + 1000
        for tab in tabs:
            tab.run(f"setTimeout(() => slide('Time', 500), {instant} - Date.now())")
        for tab in tabs:
            tab.expect_text(solved)
            tab.expect(HAS_SAVED, "a save never ended")

    with Browser(profile) as browser:
        Tab(browser, address).expect_text(solved)


site = serve_site()
for tab_count in [1, 4]:
    with new_profile() as folder:
        win_and_kill(site, folder, WINS[:tab_count])
