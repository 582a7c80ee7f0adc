#!/usr/bin/env python3
"""A picture whose save hangs is warned of after three seconds, until it's saved."""
import sys

sys.dont_write_bytecode = True
from support.chromium import HAS_SAVED, Tab, new_browser, serve_site

KITE = "await aim('The Kite', 10, -35); await flash();"

site = serve_site()
with new_browser() as browser:
    holder, tab = Tab(browser, site), Tab(browser, site)
    holder.run("await hold()")
    early, on_picture, on_page = tab.run("""
        await aim('The Kite', 10, -35); await press('Flash'); named('Skip to the end').click()
        const early = pause(2).then(() => has_warned)
        await pause(4)
        return [await early, warnings('dialog'), warnings('#introduction')]""")
    assert not early and "The Kite" in on_picture and "The Kite" in on_page, (early, on_picture, on_page)
    holder.run("release()")
    tab.expect("!warnings()", "the warning stayed")
    Tab(browser, site).expect_text("1 of 9 stones solved")

with new_browser() as browser:
    tab = Tab(browser, site)
    tab.run(KITE)
    tab.expect(HAS_SAVED, "a save never ended")
    assert not tab.run("await pause(4); return has_warned"), "a save that worked was warned of"
