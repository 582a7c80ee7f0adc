import test_tabs { BoundingBox, BrowserTab, css, open_blank_tab, open_tab, wait }
import ./rules/aim { Aim, Tilt }
import ./rules/puzzles { puzzles }

pub fn aim_at(tab: BrowserTab, spot: Int, tilt: Int) {
  tab.type("Entry", "{spot}")
  tab.type("Angle", "{tilt}")
}

pub fn readings(tab: BrowserTab) -> List<Text> { tab.texts(css(".reading")) }

pub fn flash_and_skip(tab: BrowserTab) {
  tab.click("Flash")
  tab.click("Skip to the end")
}

pub fn flash_at(tab: BrowserTab, spot: Int, tilt: Int) {
  aim_at(tab, spot, tilt)
  flash_and_skip(tab)
}

// If this is the stone's first win, it leaves the picture open.
pub fn flash_stone(tab: BrowserTab, name: Str, spot: Int, tilt: Int) {
  tab.click(name)
  flash_at(tab, spot, tilt)
}

// This closes the picture, if it opens.
pub fn solve(tab: BrowserTab, name: Str, spot: Int, tilt: Int) {
  flash_stone(tab, name, spot, tilt)
  if tab.count(css("dialog")) == 0 { return }
  tab.click("Close")

  // Any sooner, the page would ask where the next click is, which needs Chromium.
  wait(500ms)
}

// Forgets the picture of the stone that's on the bench.
pub fn forget_it(tab: BrowserTab) {
  if tab.count(css("dialog")) == 0 { tab.click("See its picture") }
  tab.click("Forget")
  tab.click("Forget it")
}

pub fn lit_cups(tab: BrowserTab) -> List<Text> { tab.texts(css(".cup.lit")) }

// The values of the Entry and Angle sliders.
pub fn aim_of(tab: BrowserTab) -> (Int, Int) { (setting(tab, "Entry"), setting(tab, "Angle")) }

fn setting(tab: BrowserTab, slider: Str) -> Int {
  tab.value(slider).to_int() else panic("the slider has no number")
}

// Moves "Look at" until it reads `percent`.
pub fn look_at(tab: BrowserTab, percent: Int) { tab.type("Look at", "{percent / 2}") }

pub fn look_from(tab: BrowserTab, name: Str, color: Str, percent: Int) {
  tab.click(name)
  tab.click("Look back from {color}")
  look_at(tab, percent)
}

pub fn listed_leads(tab: BrowserTab) -> List<Text> { tab.texts(css(".lead span")) }

// Each of the seven columns has four parts.
pub fn are_columns_empty(tab: BrowserTab) -> Bool {
  tab.count(css(".tube i[style='height: 0%;']")) == 7 * 4
}

// The warnings under the lesson, unless `within` says where else to look. Stet's own notices are
// only within "body".
pub fn warnings(tab: BrowserTab, within: Str = "#introduction") -> List<Text> {
  tab.texts(css("{within} [role='alert']"))
}

pub fn screen_of(width: Int, height: Int) -> BoundingBox {
  BoundingBox { x: 0.0, y: 0.0, width: F64(width), height: F64(height) }
}

// Each of the parts is wholly inside the frame, and none covers another.
pub fn expect_in_sight(tab: BrowserTab, parts: Str, frame: BoundingBox) {
  boxes = tab.bounding_boxes(css(parts))
  expect not boxes.is_empty() and boxes.size == tab.count(css(parts))
  for i, box in boxes {
    expect box.x >= frame.x and box.x + box.width <= frame.x + frame.width
    expect box.y >= frame.y and box.y + box.height <= frame.y + frame.height
    expect not boxes[..i].any(other => other.overlaps(box))
  }
}

// Each is at least 15 pixels tall, which Chromium can give as 14.99999.
pub fn expect_readable_numbers(tab: BrowserTab) {
  expect tab.bounding_boxes(css(".facet-number")).all(box => box.height > 14.999)
}

pub fn open_phone() -> BrowserTab {
  tab = open_blank_tab()
  tab.add_touch_screen()
  tab.resize(390, 844)
  tab.visit("/")
  tab
}

pub fn open_phone_if(is_touch: Bool) -> BrowserTab {
  if is_touch { open_phone() } else { open_tab("/") }
}

pub fn caption_of(tab: BrowserTab, name: Str) -> Text {
  tab.click(name)
  tab.click("See its picture")
  caption = tab.texts(css("dialog p"))[0]
  tab.click("Close")
  caption
}

// A picture's angle shows in where its seven colors set off from.
pub fn expect_picture(tab: BrowserTab, number: Int, tilt: Int?) {
  (chosen, place) = (puzzles[number], "#picture-{number + 1}")
  expect tab.count(css(place)) == (if tilt is none { 0 } else { 1 })
  angle = Tilt(tilt else return)
  lamp = Aim { ..chosen.answer, tilt: angle }.course(chosen.stone).from
  start = "{lamp.x.to_fixed(1)},{lamp.y.to_fixed(1)} "
  expect tab.count(css("{place} polyline[points^='{start}']")) == 7
}

pub fn store_win(tab: BrowserTab, key: Str, text: Str) {
  tab.store_file("one-flash-wins/{key}", text.bytes)
}

// A collection as an earlier version saved it. The Kite's tilt is out of range.
pub const with_damaged_kite = `{"aims":{"prism":{"spot":110,"tilt":-135},`
  + `"shard":{"spot":231,"tilt":-135},"kite":{"spot":10,"tilt":999}}}`
