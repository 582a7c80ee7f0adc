import test_tabs { BrowserTab, css, open_tab, wait }
import ./helpers {
  aim_at, aim_of, are_columns_empty, expect_in_sight, expect_picture, flash_and_skip, flash_at,
  flash_stone, forget_it, look_from, open_phone, screen_of, solve, store_win, warnings,
  with_damaged_kite,
}
import ./rules/puzzles { puzzles }

with test_tabs

fn open_with_prism_solved() -> BrowserTab {
  tab = open_tab("/")

  // With no sound, this needs no Chromium.
  tab.click("Sound on")
  solve(tab, "The Prism", 110, -135)
  tab
}

fn expect_only_the_prism(tab: BrowserTab) {
  expect tab.is_visible("1 of 9 stones solved") and tab.count(css("dialog")) == 0
  expect tab.count(css(".picture")) == 1 and tab.count(css("#picture-1")) == 1
  expect tab.count(css("[title='The Kite'] .outline")) == 1
}

test "Forget asks first, and Keep it or Escape changes nothing" {
  tab = open_with_prism_solved()
  flash_stone(tab, "The Kite", 10, -35)
  for is_escape in [false, true] {
    tab.click("Forget")
    expect tab.is_visible("Forget The Kite's picture?") and tab.is_focused("Keep it")
    if is_escape { tab.press("escape") } else { tab.click("Keep it") }
    expect tab.count(css("dialog")) == 1 and tab.is_visible("The Kite, solved")
    expect tab.is_focused("Forget")
  }

  tab.click("Close")
  expect tab.is_visible("2 of 9 stones solved") and aim_of(tab) == (10, -35)
  expect tab.is_visible("See its picture") and tab.is_visible("Best try: lit 2 of 2")
  tab.reload()
  expect tab.count(css("#picture-1, #picture-3")) == 2
}

test "a forgotten stone is unsolved, and on the bench as it was when new" {
  tab = open_with_prism_solved()
  flash_stone(tab, "The Kite", 10, -35)
  tab.click("Close")
  tab.click("Follow orange")
  forget_it(tab)
  wait(5s)
  expect tab.texts(css("h2")) == ["The Kite"] and aim_of(tab) == (175, -30)
  expect tab.is_visible("0 of 2 cups lit") and not tab.is_visible("See its picture")
  expect are_columns_empty(tab)
  expect tab.count(css("#bench .fan, [aria-pressed='true']")) == 0 and tab.is_disabled("Time")
  expect_only_the_prism(tab)
  tab.reload()
  expect_only_the_prism(tab)
}

test "solving a forgotten stone earns a picture, which opens as a first one does" {
  tab = open_with_prism_solved()
  flash_stone(tab, "The Kite", 10, -35)
  tab.set_frame_rate(4)
  forget_it(tab)
  aim_at(tab, 42, -19)
  tab.click("Flash")
  tab.type("Time", "499")
  expect tab.is_visible("2 of 2 cups lit") and tab.count(css("dialog")) == 0
  tab.click("Flash")
  wait(30s)
  expect tab.texts(css("dialog p")) == ["One flash, in by facet 1 at -9.5°."]
  tab.reload()
  tab.click("The Kite")
  tab.click("See its picture")
  expect tab.texts(css("dialog p")) == ["One flash, in by facet 1 at -9.5°."]
}

test "forgetting clears that stone's hints, tries and cups, and no other's" {
  tab = open_with_prism_solved()
  look_from(tab, "The Shard", "green", 35)
  tab.click("Hint")
  flash_at(tab, 112, -16)
  look_from(tab, "The Kite", "indigo", 31)
  for _ in 0..2 { tab.click("Hint") }
  look_from(tab, "The Kite", "orange", 15)
  tab.click(css(".lead"))
  flash_and_skip(tab)
  forget_it(tab)
  expect not tab.has_text(css(".panel"), "Try") and not tab.has_text(css(".panel"), "Best try")
  expect tab.count(css("#look-back, [aria-pressed='true']")) == 0
  for (color, reading) in [("orange", "facet 3, 1% along"), ("indigo", "facet 2, 1% along")] {
    tab.click("Look back from {color}")
    expect tab.texts(css("#look-back .reading")) == [reading]
  }

  tab.click("Hint")
  expect tab.texts(css(".hint")) == ["Try going in by facet 1."]
  tab.click("The Shard")
  expect tab.texts(css(".hint")) == ["Try going in by facet 5."] and aim_of(tab) == (112, -16)
  expect tab.is_visible("Best try: lit 1 of 3")
  tab.click("Look back from green")
  expect tab.texts(css("#look-back .reading")) == ["facet 3, 35% along"]
}

test "a winning flash that's under way behind the picture doesn't bring it back" {
  tab = open_with_prism_solved()
  flash_stone(tab, "The Kite", 10, -35)
  tab.set_frame_rate(4)
  tab.click("Close")
  tab.click("Flash")
  forget_it(tab)
  wait(30s)
  expect_only_the_prism(tab)
  expect not tab.has_text(css(".panel"), "Best try")
}

test "a collection with a stone forgotten isn't complete, and leads back to that stone" {
  set_time_limit(120s)
  tab = open_with_prism_solved()
  for it in puzzles[1..] { solve(tab, it.name, it.answer.spot, it.answer.tilt) }
  tab.click("The Feather")
  tab.click("See its picture")
  expect tab.has_text(css("dialog"), "Your collection is complete.")
  forget_it(tab)
  expect tab.is_visible("8 of 9 stones solved")
  tab.click("The Prism")
  tab.click("See its picture")
  expect tab.texts(css("dialog p")) == ["One flash, in by facet 3 at -67.5°."]
  tab.click("Next stone")
  expect tab.texts(css("h2")) == ["The Feather"]
  tab.reload()
  expect tab.texts(css("h2")) == ["The Feather"]
}

test "a picture can be forgotten by keyboard, and Enter pressed again does no harm" {
  tab = open_with_prism_solved()
  flash_stone(tab, "The Kite", 10, -35)
  for key in ["tab", "enter", "enter"] { tab.press(key) }
  expect tab.is_focused("Forget") and tab.count(css("#picture-3")) == 1
  for key in ["enter", "tab", "enter", "enter"] { tab.press(key) }
  expect_only_the_prism(tab)
  expect tab.is_focused(css("h2")) and tab.is_disabled("Time")
  tab.press("d")
  expect aim_of(tab) == (176, -30)
}

test "on a phone, the four buttons, the question and its two are whole, and can be tapped" {
  (tab, screen) = (open_phone(), screen_of(390, 844))
  tab.tap("The Peppered Pear")
  flash_at(tab, 42, 33)
  expect tab.texts(css("dialog button")) == ["Close", "Save", "Next stone", "Forget"]
  picture = "#picture-0, dialog h2, dialog p, dialog button"
  expect_in_sight(tab, picture, screen)
  expect tab.count(css(picture)) == 7 and not tab.overflows_horizontally(css("dialog, {picture}"))
  first_tap = tab.bounding_box("Forget")
  tab.tap("Forget")
  expect tab.is_visible("Forget The Peppered Pear's picture?")
  question = ".confirm h2, .confirm button"
  expect_in_sight(tab, question, screen)
  expect tab.count(css(question)) == 3 and not tab.overflows_horizontally(css("dialog, {question}"))

  // A double tap can't answer the question.
  expect not tab.bounding_box("Forget it").overlaps(first_tap)
  tab.tap("Forget it")
  expect tab.is_visible("0 of 9 stones solved")
  expect_in_sight(tab, "#bench", screen)
  expect not tab.overflows_horizontally(css("#bench"))
}

test "a picture that another tab forgets closes, with its question, and its next opens as a first" {
  tab = open_with_prism_solved()
  flash_stone(tab, "The Kite", 10, -35)
  if each(false, true) { tab.click("Forget") }
  other = open_tab("/")
  other.click("The Kite")
  forget_it(other)
  expect_only_the_prism(tab)

  // Watching the flash that won it isn't solving it again.
  for time in ["5", "500"] { tab.type("Time", time) }
  tab.click("Skip to the end")
  expect tab.is_visible("2 of 2 cups lit")
  expect_only_the_prism(tab)

  tab.click("Flash")
  tab.type("Time", "499")
  expect tab.is_visible("2 of 9 stones solved") and tab.count(css("dialog")) == 0
  tab.click("Skip to the end")
  expect tab.is_visible("The Kite, solved")
}

test "forgetting a picture leaves no earlier win or old aim to show in its place" {
  tab = open_tab("/")
  tab.store(:local, each("one-flash", "one-flash.unread"), with_damaged_kite)
  for tilt in [-134, -136] { solve(tab, "The Prism", 110, tilt) }
  forget_it(tab)
  wait(5s)
  expect warnings(tab).is_empty()
  tab.reload()
  expect_picture(tab, 0, none)
  expect_picture(tab, 1, -135)
}

test "damage to a forgetting, or to its copy, brings no picture back" {
  tab = open_tab("/")
  tab.store(:local, "one-flash", with_damaged_kite)
  later = `{"puzzle_id":"prism","aim":{"spot":110,"tilt":-134},"time":"2100-01-01T00:00:00Z"}`
  store_win(tab, "prism-1", later)
  forget_it(tab)
  tab.store(:local, "one-flash.forgotten", "nonsense")
  tab.reload()
  expect_picture(tab, 0, none)

  key = "one-flash-forgettings/prism-4102444800000"
  expect tab.stored_file(key) is not none
  tab.store_file(key, "nonsense".bytes)
  tab.reload()
  expect_picture(tab, 0, none)
  expect_picture(tab, 1, -135)
}

test "a picture can be forgotten and won again, even if the clock has been put back" {
  tab = open_tab("/")
  later = `{"puzzle_id":"prism","aim":{"spot":110,"tilt":-135},"time":"2999-01-01T00:00:00Z"}`
  store_win(tab, "prism-1", later)
  forget_it(tab)
  expect tab.stored_file("one-flash-wins/prism-1") is none
  store_win(tab, "prism-1", later)
  tab.reload()
  expect_picture(tab, 0, none)
  solve(tab, "The Prism", 110, -134)
  tab.reload()
  expect_picture(tab, 0, -134)
}

test "a forgetting that can't be saved holds in its tab, with a warning, until the next win saves it" {
  tab = open_tab("/")
  tab.store(:local, "one-flash", `{"aims":{"prism":{"spot":110,"tilt":-135}}}`)
  solve(tab, "The Prism", 110, -134)
  tab.set_storage_full(true)
  forget_it(tab)
  tab.click("The Shard")
  expect_picture(tab, 0, none)
  expect warnings(tab)
    == ["This browser couldn't save the change, so The Prism's picture may come back."]

  tab.set_storage_full(false)
  is_retried = each(false, true)
  if is_retried { solve(tab, "The Kite", 10, -35) }
  expect warnings(tab).is_empty() == is_retried
  tab.reload()
  expect_picture(tab, 0, if is_retried { none } else { -134 })
}

test "a win that's saved late doesn't bring back a picture that was forgotten since" {
  (first, second) = (open_tab("/"), open_tab("/"))
  solve(first, "The Prism", 110, -135)
  wait(1s)
  second.set_storage_full(true)
  solve(second, "The Prism", 110, -134)
  second.set_storage_full(false)
  wait(1s)
  forget_it(first)
  expect_picture(second, 0, none)
  solve(second, "The Kite", 10, -35)
  first.reload()
  expect_picture(first, 0, none)
}

test "a forgetting that's saved late doesn't take a picture that was won since" {
  (first, second) = (open_tab("/"), open_tab("/"))
  solve(first, "The Prism", 110, -135)
  first.set_storage_full(true)
  forget_it(first)
  first.set_storage_full(false)
  wait(1s)
  solve(second, "The Prism", 110, -134)
  expect warnings(first).is_empty()
  solve(first, "The Kite", 10, -35)
  second.reload()
  expect_picture(second, 0, -134)
}
