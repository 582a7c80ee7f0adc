#!/usr/bin/env python3
"""While saved pictures can't be read, the page says so, and it stops once they're shown."""
import sys

sys.dont_write_bytecode = True
from support.chromium import HAS_SAVED, NEVER_ANSWERS, REFUSES, Tab, new_browser, serve_site

UNREAD = "Your saved pictures couldn't be read, so some may be missing. Reloading tries again."


def solve(tab, stone, spot, tilt):
    tab.run(f"await aim({stone!r}, {spot}, {tilt}); await flash(); await press('Close')")
    tab.expect(HAS_SAVED, "a save never ended")


def expect_warning(tab):
    tab.expect(f"warnings('#introduction').includes({UNREAD!r})", "the page doesn't warn")


site = serve_site()
with new_browser() as browser:
    first = Tab(browser, site)
    first.expect_text("0 of 9 stones solved")
    solve(first, "The Kite", 10, -35)
    assert not first.run("return has_warned")

    for fault in [REFUSES, NEVER_ANSWERS]:
        tab = Tab(browser, site, fault)
        assert tab.run("return warnings()") == UNREAD, fault
        tab.run("await aim('The Prism', 110, -135); await flash()")
        tab.expect_text("the prism, solved")
        expect_warning(tab)

    first.run("await hold()")
    tab = Tab(browser, site)
    assert tab.run("await pause(2); return warnings()") == UNREAD
    first.run("release()")
    tab.expect_text("1 of 9 stones solved")
    tab.expect("!warnings()", "the warning stayed")
