import test_tabs { css, open_blank_tab, open_tab, wait }
import ./helpers { aim_at, lit_cups, readings }

with test_tabs

test "the sliders move the lamp's line of sight" {
  tab = open_tab("/")
  aim_at(tab, 62, 0)
  expect readings(tab) == ["facet 2, 25% along", "0.0°"]
  expect tab.attribute(css(".sight"), "points") == "77.5,351.6 77.5,105.0"
}

test "single steps go round the stone, and stop at the widest angle" {
  tab = open_tab("/")
  aim_at(tab, 0, 169)
  tab.click("Entry back a step")
  tab.click("Angle on a step")
  tab.click("Angle on a step")
  expect readings(tab) == ["facet 3, 99% along", "85.0°"]
}

test "the bench shows the stone, its cups and their facets" {
  tab = open_tab("/")
  expect tab.attribute(css("#bench .outline"), "points") == "0.0,-175.0 155.0,105.0 -155.0,105.0"
  expect tab.texts(css(".cup")) == ["R", "V"]
  expect tab.attribute(css(".cup", text: "R"), "transform") == "translate(304 23)"
  expect tab.attribute(css(".stripe[stroke='#ff3b47']"), "points") == "5.2,-177.9 160.2,102.1"
  tab.click("The Kite")
  expect tab.attribute(css(".stripe[stroke='#ff8f26']"), "points") == "-5.2,202.9 -150.2,-57.1"
}

test "stripes on one facet don't hide each other, and facets are numbered as the list has them" {
  tab = open_tab("/")
  expect tab.attribute(css(".stripe[stroke='#c457ff']"), "points") == "9.6,-180.3 164.6,99.7"
  expect tab.texts(css(".facet-number")) == ["1", "2", "3"]
  expect tab.attribute(css(".facet-number", text: "2"), "y") == "74"
}

test "the keys aim and fire, but not behind the help" {
  tab = open_tab("/")
  for key in ["d", "d", "a", "s", "s", "w"] { tab.press(key) }
  expect readings(tab) == ["facet 3, 51% along", "-48.5°"]
  tab.click("How to play")
  tab.press("f")
  expect tab.count(css(".guide")) == 1 and tab.is_disabled("Time")
  tab.click("Back to the bench")
  tab.press("f")
  expect tab.count(css(".guide")) == 0 and not tab.is_disabled("Time")
}

test "sound stays off after a reload" {
  tab = open_tab("/")
  tab.click("Sound on")
  tab.reload()
  expect tab.is_visible("Sound off")
}

test "the page fits any screen, with Flash in sight" {
  (width, height) = each((390, 800), (820, 1100), (1280, 720))
  tab = open_tab("/")
  tab.resize(width, height)
  button = tab.bounding_box("Flash")
  expect not tab.overflows_horizontally(css("html")) and button.y + button.height < F64(height)
}

test "random play breaks nothing" {
  set_time_limit(120s)
  open_tab("/").run_random_steps(80)
}

test "choosing a stone on a phone brings the bench into sight" {
  tab = open_tab("/")
  tab.resize(390, 800)
  tab.click("The Sovereign")
  expect tab.bounding_box(css("#bench")).y > 0.0
}

test "a newcomer is shown a flash, unless they've asked for less motion" {
  is_reduced = each(false, true)
  tab = open_blank_tab()
  tab.set_reduced_motion(is_reduced)
  tab.visit("/")
  tab.set_frame_rate(10)
  wait(6s)
  expect lit_cups(tab).size == (if is_reduced { 0 } else { 1 })
  expect tab.is_visible("0 of 9 stones solved") and tab.count(css(".coaching")) == 1
  tab.click("The Kite")
  expect tab.count(css(".coaching")) == 0
}

test "the first lesson says that the fan is too wide, and which way to lean" {
  tab = open_tab("/")
  expect tab.has_text(css("#introduction"), "The fan starts too wide")
  expect tab.has_text(css("#introduction"), "drag the lamp down, or slide Angle left")
}

test "How to play and The Kite's lesson explain looking back" {
  tab = open_tab("/")
  tab.click("The Kite")
  expect tab.has_text(css("#introduction"), "press the orange cup, slide Look at")
  tab.click("How to play")
  for words in ["Press a cup", "Look at", "ghost lamp", "Best try", "Stop looking back"] {
    expect tab.has_text(css("dialog"), words)
  }
}
