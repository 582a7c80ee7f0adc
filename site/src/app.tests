import test_tabs { css, open_tab }

with test_tabs

test "the page fits any screen, with Flash in sight" {
  (width, height) = each((390, 800), (820, 1100), (1280, 720))
  tab = open_tab("/")
  tab.resize(width, height)
  button = tab.bounding_box("Flash")
  expect not tab.overflows_horizontally(css("html")) and button.y + button.height < F64(height)
}

test "random play breaks nothing" {
  set_time_limit(120s)
  open_tab("/").run_random_steps(80)
}

test "choosing a stone on a phone brings the bench into sight" {
  tab = open_tab("/")
  tab.resize(390, 800)
  tab.click("The Sovereign")
  expect tab.bounding_box(css("#bench")).y > 0.0
}

test "the first lesson says that the fan is too wide, and which way to lean" {
  tab = open_tab("/")
  expect tab.has_text(css("#introduction"), "The fan starts too wide")
  expect tab.has_text(css("#introduction"), "drag the lamp down, or slide Angle left")
}

test "How to play and The Kite's lesson explain looking back" {
  tab = open_tab("/")
  tab.click("The Kite")
  expect tab.has_text(css("#introduction"), "press the orange cup, slide Look at")
  tab.click("How to play")
  for words in ["Press a cup", "Look at", "ghost lamp", "Best try", "Stop looking back"] {
    expect tab.has_text(css("dialog"), words)
  }
}
