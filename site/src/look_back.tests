import random
import test_tabs { BrowserTab, css, wait }
import ./helpers {
  aim_of, expect_in_sight, expect_readable_numbers, flash_and_skip, listed_leads, look_at,
  open_phone, open_phone_if, readings, screen_of,
}
import ./rules/puzzles { puzzles }

with test_tabs

fn expect_together(tab: BrowserTab, width: Int, height: Int) {
  parts = "#bench, #look-back .dial, .leads > *, #flash"
  expect tab.count(css(parts)) >= 4
  expect_in_sight(tab, parts, screen_of(width, height))
  expect not tab.overflows_horizontally(css("html, #look-back, #look-back p, .lead, .verdict"))
}

test "on a phone, the bench, Look at, three leads and Flash are in sight together" {
  set_time_limit(120s)
  tab = open_phone()
  tab.set_frame_rate(4)
  tab.tap("The Doublet")
  tab.tap(css(".cup", text: "R"))
  expect listed_leads(tab).size == 3
  expect_together(tab, 390, 844)
  for i, aim in [(284, 68), (298, 68), (309, -54)] {
    tab.tap(css(".lead:nth-child({i + 1})"))
    expect aim_of(tab) == aim
    tab.tap("Flash")
    wait(20s)
  }

  // They still fit once each has its score, and each stays on one line.
  expect tab.count(css(".lead small")) == 3
  expect_together(tab, 390, 844)
  expect tab.bounding_boxes(css(".lead span")).all(box => box.height < 25.0)
}

test "choosing a cup from the list brings them into sight, for every stone" {
  set_time_limit(120s)
  (width, height) = each((390, 844), (820, 1100), (1024, 768), (1280, 720))
  tab = open_phone()
  tab.resize(width, height)
  for chosen in puzzles {
    tab.tap(chosen.name)
    tab.tap("Look back from {chosen.cups[chosen.cups.size - 1].color.name}")
    expect_together(tab, width, height)
  }
}

test "Flash stays put on a phone, however many leads there are" {
  tab = open_phone()
  tab.tap("The Doublet")
  tab.tap(css(".cup", text: "R"))
  place = tab.bounding_box("Flash")
  look_at(tab, 77)
  expect listed_leads(tab).size == 1 and tab.bounding_box("Flash") == place
}

test "touching a cup doesn't also press whatever scrolls under the finger" {
  height = each(660, 700, 740, 780, 844)
  tab = open_phone()
  tab.resize(390, height)
  tab.tap("The Kite")
  tab.tap(css(".cup", text: "O"))
  expect readings(tab) == ["facet 4, 51% along", "-15.0°", "facet 3, 1% along"]
  expect tab.is_disabled("Time")
}

test "on short and narrow screens too, pressing a cup brings them into sight" {
  set_time_limit(120s)
  (width, height) = each(
    (844, 390),
    (740, 360),
    (667, 375),
    (683, 650),
    (760, 900),
    (375, 553),
    (320, 568),
    (390, 844),
    (1280, 800),
  )
  tab = open_phone()
  tab.resize(width, height)
  for (name, color, letter) in [("The Sovereign", "green", "G"), ("The Kite", "orange", "O")] {
    tab.tap(name)
    for cup in [css(".cup", text: letter), "Look back from {color}"] {
      tab.press("escape")
      tab.tap(cup)
      expect_together(tab, width, height)
    }
  }

  expect listed_leads(tab) == ["facet 1, 79% along, at -27.0°"]
}

const smallest_screens = [(320, 568), (375, 553), (667, 360)]

// One of the smallest screens, with each side as it is, a little larger or much larger.
fn draw_screen(edit dice: random.Rng) -> (Int, Int) {
  (width, height) = smallest_screens[dice.below(3)]
  growth = [1, 120, 500, 1200]
  (width + dice.below(growth[dice.below(4)]), height + dice.below(growth[dice.below(4)]))
}

test "on any screen that README.md allows, they're in sight at their largest, and can be read" {
  set_time_limit(120s)
  (is_touch, seed) = (each(false, true), each(0..3))
  tab = open_phone_if(is_touch)

  // No cup has more than three leads. These get scores, and the longest list of cups gets its news.
  tab.click("The Sovereign")
  tab.click("Look back from yellow")
  look_at(tab, 9)
  for i in 1..=3 {
    tab.click(css(".lead:nth-child({i})"))
    flash_and_skip(tab)
  }

  var dice = random.new(seed)
  for (width, height) in [smallest_screens[seed]]
      + List.filled_by(11, _ => draw_screen(edit dice)) {
    tab.press("escape")
    tab.resize(width, height)
    tab.click(if dice.below(2) == 0 { "Look back from yellow" } else { css(".cup", text: "Y") })
    expect tab.count(css(".lead small")) == 3
    expect_together(tab, width, height)
    expect_readable_numbers(tab)
  }
}
