#!/usr/bin/env python3
"""While saved pictures can't be read, the page says so, and it stops once they're shown."""
import sys

sys.dont_write_bytecode = True
from support.chromium import (HAS_SAVED, NEVER_ANSWERS, REFUSES, Tab, new_browser, old_collection,
                              serve_site)

UNREAD = "Your saved pictures couldn't be read, so some may be missing. Reloading tries again."


def solve(tab, stone, spot, tilt):
    tab.run(f"await aim({stone!r}, {spot}, {tilt}); await flash(); await press('Close')")
    tab.expect(HAS_SAVED, "a save never ended")


def expect_warning(tab):
    tab.expect(f"warnings('#introduction').includes({UNREAD!r})", "the page doesn't warn")


site = serve_site()
with new_browser() as browser:
    first = Tab(browser, site)
    first.expect_text("0 of 9 stones solved")
    solve(first, "The Kite", 10, -35)
    assert not first.run("return has_warned")

    for fault in [REFUSES, NEVER_ANSWERS]:
        tab = Tab(browser, site, fault)
        assert tab.run("return warnings()") == UNREAD, fault
        tab.run("await aim('The Prism', 110, -135); await flash()")
        tab.expect_text("the prism, solved")
        expect_warning(tab)

    first.run("await hold()")
    tab = Tab(browser, site)
    assert tab.run("await pause(2); return warnings()") == UNREAD
    first.run("release()")
    tab.expect_text("1 of 9 stones solved")
    tab.expect("!warnings()", "the warning stayed")

# Whichever read fails, and whenever, a tab says so for as long as it lacks a picture. Each fault
# lasts until `mend`, and a tab's own win doesn't read the rest.
NO_LOCAL_STORAGE = """Object.defineProperty(window, 'localStorage',
    { get() { throw new DOMException('refused', 'SecurityError') } })"""
WATCHED = """
    const open = indexedDB.open, waiting = []
    function mend() {
      indexedDB.open = open
      for (const request of waiting) request.dispatchEvent(new Event('success'))
    }
    let was_silent = false
    function expect_from_now(text) {
      const check = () => was_silent ||= !shows(text) && !warnings().includes("couldn't be read")
      check()
      new MutationObserver(check).observe(document, { childList: true, characterData: true, subtree: true })
    }
"""
SILENT_UNTIL_MENDED = """
    indexedDB.open = (...base) => {
      const request = open.apply(indexedDB, base)
      request.addEventListener('success', event => {
        event.stopImmediatePropagation()
        waiting.push(request)
      }, { once: true })
      return request
    }"""


def refuses_only(name):
    return f"""
        const getAll = IDBObjectStore.prototype.getAll
        IDBObjectStore.prototype.getAll = function (range) {{
          if (range.lower.startsWith({name!r})) throw new DOMException('refused', 'UnknownError')
          return getAll.call(this, range)
        }}"""


with new_browser() as browser:
    first = Tab(browser, site, old_collection(shard=(231, -135)))
    solve(first, "The Kite", 10, -35)
    for fault in [refuses_only("one-flash-wins"), refuses_only("one-flash-forgettings"), NO_LOCAL_STORAGE]:
        expect_warning(Tab(browser, site, fault))

    refused = Tab(browser, site, WATCHED + REFUSES)
    refuses_later, silent_later = Tab(browser, site, WATCHED), Tab(browser, site, WATCHED)
    refuses_later.run(REFUSES)
    silent_later.run(SILENT_UNTIL_MENDED)
    refused.run("expect_from_now('3 of 9 stones solved'); mend()")
    solve(refused, "The Prism", 110, -135)
    for tab in [refused, refuses_later, silent_later]:
        expect_warning(tab)
    assert not refused.run("return was_silent")

    silent_later.run("expect_from_now('3 of 9 stones solved'); mend()")
    silent_later.expect("!warnings()", "the warning stayed")
    assert not silent_later.run("return was_silent")

    # Another tab's win makes it read again.
    refuses_later.run("expect_from_now('4 of 9 stones solved'); mend()")
    solve(first, "The Brilliant", 6, -1)
    refuses_later.expect("!warnings()", "the warning stayed")
    assert not refuses_later.run("return was_silent") and not first.run("return has_warned")
