import test_tabs { open_tab, wait }
import ../helpers { caption_of, expect_picture, solve, store_win, warnings }

with test_tabs

test "a damaged record costs only its own picture, until that stone is solved again" {
  tab = open_tab("/")
  time = `"time":"2027-01-08T12:00:00Z"}`
  store_win(tab, "prism-1", `{"puzzle_id":"prism","aim":{"spot":110,"tilt":-135},` + time)
  store_win(
    tab,
    "kite-1",
    each(
      "nonsense",
      `{"puzzle_id":"kite","aim":{"spot":10,"tilt":999},` + time,
      `{"puzzle_id":"kite","aim":{"spot":10,"tilt":0},` + time,
      `{"puzzle_id":"prism","aim":{"spot":10,"tilt":-35},` + time,
    ),
  )
  tab.reload()
  expect tab.is_visible("1 of 9 stones solved")
  expect_picture(tab, 0, -135)
  solve(tab, "The Kite", 10, -35)
  tab.reload()
  expect tab.is_visible("2 of 9 stones solved")
}

test "the win before shows if the newest is damaged, with no warning" {
  tab = open_tab("/")
  solve(tab, "The Prism", 110, -135)
  solve(tab, "The Prism", 110, -134)
  newest = "prism-{Clock.now().ms()}"
  expect tab.stored_file("one-flash-wins/{newest}") is not none
  store_win(tab, newest, "nonsense")
  other = open_tab("/")
  wait(4s)
  expect other.is_visible("1 of 9 stones solved") and warnings(other).is_empty()
  expect caption_of(other, "The Prism") == "One flash, in by facet 3 at -67.5°."
}

test "a win takes the place of its stone's record, even if the clock has been put back" {
  tab = open_tab("/")
  later = `{"puzzle_id":"prism","aim":{"spot":110,"tilt":-135},"time":"2999-01-01T00:00:00Z"}`
  store_win(tab, "prism-1", later)
  expect_picture(tab, 0, -135)
  solve(tab, "The Prism", 110, -134)
  tab.reload()
  expect_picture(tab, 0, -134)

  // Records don't pile up.
  solve(tab, "The Prism", 110, -136)
  expect_picture(tab, 0, -136)
  expect tab.stored_file("one-flash-wins/prism-1") is none
}

test "wins that can't be saved don't cost the picture that was" {
  tab = open_tab("/")
  solve(tab, "The Prism", 110, -135)
  tab.set_storage_full(true)
  for tilt in [-134, -136] { solve(tab, "The Prism", 110, tilt) }
  expect_picture(tab, 0, -136)
  tab.reload()
  expect_picture(tab, 0, -135)
}

test "a win that's saved late doesn't overwrite a newer one from another tab" {
  (first, second) = (open_tab("/"), open_tab("/"))
  first.set_storage_full(true)
  solve(first, "The Prism", 110, -135)
  first.set_storage_full(false)
  wait(1s)
  solve(second, "The Prism", 110, -134)
  solve(first, "The Kite", 10, -35)
  second.reload()
  expect_picture(second, 0, -134)
}
