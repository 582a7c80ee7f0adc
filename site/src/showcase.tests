import test_tabs { css, open_tab, wait }
import ./helpers { aim_of, expect_in_sight, flash_at, flash_stone, readings, screen_of }
import ./rules/puzzles { puzzles }

with test_tabs

test "The Prism can be solved just as README.md says" {
  tab = open_tab("/")
  tab.set_frame_rate(10)
  expect aim_of(tab) == (124, -96) and readings(tab) == ["facet 3, 49% along", "-48.0°"]
  for _ in 0..8 { tab.click("Angle back a step") }
  expect aim_of(tab) == (124, -104) and readings(tab)[1] == "-52.0°"
  tab.click("Flash")
  wait(30s)
  expect tab.is_visible("The Prism, solved")
  expect tab.texts(css("dialog p")) == ["One flash, in by facet 3 at -52.0°."]
}

test "the whole game can be played through" {
  set_time_limit(120s)
  tab = open_tab("/")
  for i, puzzle in puzzles {
    if i > 0 { tab.click("Next stone") }
    flash_at(tab, puzzle.answer.spot, puzzle.answer.tilt)
    expect tab.is_visible("{puzzle.name}, solved")
    expect tab.has_text(css("dialog"), "Your collection is complete.") == (i == 8)
  }

  tab.click("Close")
  expect tab.is_visible("9 of 9 stones solved") and not tab.is_visible("Next stone")
}

test "a picture opens by itself only once, survives a miss, and follows the latest success" {
  tab = open_tab("/")
  flash_at(tab, 110, -135)
  expect tab.texts(css("dialog p")) == ["One flash, in by facet 3 at -67.5°."]
  tab.press("escape")
  for tilt in [-134, 0] {
    flash_at(tab, 110, tilt)
    expect tab.count(css("dialog")) == 0
  }

  tab.click("See its picture")
  expect tab.texts(css("dialog p")) == ["One flash, in by facet 3 at -67.0°."]
}

test "a picture is saved as an SVG file with all seven colors" {
  tab = open_tab("/")
  flash_at(tab, 110, -135)
  tab.click("Save")
  [file] = tab.downloads() else panic("there should be one file")
  expect file.name == "one-flash-prism.svg"
  expect file.text().starts_with(`<svg xmlns="http://www.w3.org/2000/svg"`)
  expect file.text().split_text("mix-blend-mode").list().size == 8
}

test "a stone is still solved when the browser has no room to save it" {
  tab = open_tab("/")
  tab.set_storage_full(true)
  flash_at(tab, 110, -135)
  expect tab.is_visible("The Prism, solved")
}

test "the next stone is the first unsolved one after this, going round from the last" {
  (number, next) = each((2, "The Brilliant"), (8, "The Prism"))
  tab = open_tab("/")
  flash_stone(tab, puzzles[number].name, puzzles[number].answer.spot, puzzles[number].answer.tilt)
  tab.click("Next stone")
  expect tab.texts(css("h2")) == [next] and tab.count(css("dialog")) == 0
}

test "the whole picture and its buttons are in sight when it opens, on any screen" {
  set_time_limit(120s)
  (width, height) = each((800, 360), (568, 320), (320, 568), (375, 500), (1152, 500), (1920, 1080))
  tab = open_tab("/")
  tab.resize(width, height)
  flash_at(tab, 110, -135)
  expect_in_sight(tab, "#picture-0, dialog button", screen_of(width, height))
  expect tab.bounding_box(css("#picture-0")).height > 0.4 * F64(min(width, height))
}
