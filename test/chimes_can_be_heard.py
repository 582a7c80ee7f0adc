#!/usr/bin/env python3
"""Records what the built site sends to the speaker, and finds which notes are in it."""
import sys

sys.dont_write_bytecode = True
from support.chromium import Tab, new_browser, serve_site

RED, VIOLET = 523.25, 1174.66
SCALE = [RED, 587.33, 659.25, 783.99, 880.0, 1046.5, VIOLET]

# The page is given a context that plays into a buffer, and not to the device.
RECORDER = """
const rate = 22050
let recording
window.AudioContext = function () { return recording = new OfflineAudioContext(1, rate, rate) }
async function loudness(notes) {
  const samples = recording ? (await recording.startRendering()).getChannelData(0) : []
  return notes.map(hertz => Math.hypot(...[Math.sin, Math.cos].map(wave =>
    samples.reduce((sum, it, i) => sum + it * wave(2 * Math.PI * hertz * i / rate), 0) / rate)))
}
"""

WIN = "await aim('The Prism', 110, -135); await flash();"
CASES = [
    ("await flash();", [RED]),
    (WIN, [RED, VIOLET]),
    ("await aim('The Sovereign', 356, 72); await flash();", SCALE),
    ("await press('Sound on');" + WIN, []),
]

site = serve_site()
for steps, expected in CASES:
    with new_browser() as browser:
        levels = Tab(browser, site, RECORDER).run(f"{steps} return loudness({SCALE})")
    heard = [note for note, level in zip(SCALE, levels) if level > 0.005]
    assert heard == expected and (expected or max(levels) == 0), (steps, levels)
