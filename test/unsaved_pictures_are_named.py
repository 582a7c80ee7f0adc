#!/usr/bin/env python3
"""A picture whose save hangs is warned of after three seconds, until it's saved."""
import sys

sys.dont_write_bytecode = True
from support.chromium import HAS_SAVED, NEVER_ANSWERS, REFUSES, Tab, new_browser, serve_site

KITE = "await aim('The Kite', 10, -35); await flash();"


def full_after(saves):
    return f"""
        let room = {saves}
        const put = IDBObjectStore.prototype.put
        IDBObjectStore.prototype.put = function (...record) {{
          if (room-- <= 0) throw new DOMException('full', 'QuotaExceededError')
          return put.apply(this, record)
        }};"""


site = serve_site()
with new_browser() as browser:
    holder, tab = Tab(browser, site), Tab(browser, site)
    holder.run("await hold()")
    early, on_picture, on_page = tab.run("""
        await aim('The Kite', 10, -35); await press('Flash'); named('Skip to the end').click()
        const early = pause(2).then(() => has_warned)
        await pause(4)
        return [await early, warnings('dialog'), warnings('#introduction')]""")
    assert not early and "The Kite" in on_picture and "The Kite" in on_page, (early, on_picture, on_page)
    holder.run("release()")
    tab.expect("!warnings()", "the warning stayed")
    Tab(browser, site).expect_text("1 of 9 stones solved")

with new_browser() as browser:
    tab = Tab(browser, site)
    tab.run(KITE)
    tab.expect(HAS_SAVED, "a save never ended")
    assert not tab.run("await pause(4); return has_warned"), "a save that worked was warned of"

# However saving fails, each stone is named from three seconds after its first win, even if it's won
# again meanwhile. The page gets a moment to draw that.
WIN_AND_WATCH = """
    const seen = {}
    for (const [stone, spot, tilt] of [['The Kite', 10, -35], ['The Prism', 110, -135], ['The Kite', 42, -19]]) {
      await aim(stone, spot, tilt); await flash()
      seen[stone] ??= []
      setTimeout(() => setInterval(() => seen[stone].push(warnings('#introduction')), 100), 3100)
      if (named('Close')) await press('Close')
      await pause(0.5)
    }
    await pause(4)
    return seen"""
FAULTS = [(REFUSES, ""), (NEVER_ANSWERS, ""), ("", REFUSES), ("", NEVER_ANSWERS), ("", full_after(0))]

# Holding storage up would hide the other faults, so it has a browser to itself.
for faults in [FAULTS, [("", "await hold()")]]:
    with new_browser() as browser:
        tabs = [Tab(browser, site, at_first) for at_first, _ in faults]
        for tab, (_, later) in zip(tabs, faults):
            tab.run(f"{later}; window.watched = (async () => {{ {WIN_AND_WATCH} }})()")
        for tab, fault in zip(tabs, faults):
            for stone, seen in tab.run("return watched").items():
                assert seen and all(stone in text for text in seen), (fault, stone, seen)

# A slow save that works isn't blamed for the one behind it, which doesn't.
with new_browser() as browser:
    tab = Tab(browser, site, full_after(1))
    tab.run(f"await hold(); {KITE} await press('Close'); await aim('The Prism', 110, -135); await flash()")
    tab.expect_text("the pictures of the prism and the kite")
    tab.run("release()")
    tab.expect("!warnings().includes('The Kite')", "a picture that was saved is still named")
    assert "The Prism" in tab.run("await pause(1); return warnings('#introduction')")
    Tab(browser, site).expect_text("1 of 9 stones solved")
