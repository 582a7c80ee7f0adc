import test_tabs { BrowserTab, css, open_blank_tab, open_tab, wait }
import ./helpers { expect_in_sight, flash_stone, forget_it, screen_of, solve, warnings }

with test_tabs

const kite_unsaved = "The Kite's picture couldn't be saved, and may be lost when this tab closes."

fn open_with_full_storage() -> BrowserTab {
  tab = open_tab("/")
  tab.set_storage_full(true)
  tab
}

test "every picture that couldn't be saved is named, until a later win saves them all" {
  tab = open_with_full_storage()
  solve(tab, "The Kite", 10, -35)
  flash_stone(tab, "The Prism", 110, -135)
  expect warnings(tab, within: "dialog")
    == ["The Prism's picture couldn't be saved, and may be lost when this tab closes."]
  tab.click("Close")
  tab.click("The Shard")
  expect warnings(tab) == [
    "The pictures of The Prism and The Kite couldn't be saved, and may be lost when this tab closes.",
  ]

  tab.set_storage_full(false)
  always(
    () => not tab.has_text(css("body"), "The Shard's picture"),
    () => { flash_stone(tab, "The Shard", 231, -135) },
  )
  expect not tab.has_text(css("body"), "couldn't")
  expect open_tab("/").is_visible("3 of 9 stones solved")
}

test "the warning leaves the picture and its buttons in sight, and goes when it's forgotten" {
  set_time_limit(120s)
  (width, height) = each((844, 390), (667, 360), (320, 568), (1280, 800))
  tab = open_with_full_storage()
  tab.resize(width, height)
  flash_stone(tab, "The Kite", 10, -35)
  expect warnings(tab, within: "dialog") == [kite_unsaved] and warnings(tab) == [kite_unsaved]
  expect tab.texts(css("dialog button")) == ["Close", "Save", "Next stone", "Forget"]
  expect_in_sight(tab, "dialog", screen_of(width, height))
  parts = "#picture-0, dialog [role='alert'], dialog button"
  expect_in_sight(tab, parts, tab.bounding_box(css("dialog")))
  expect tab.bounding_boxes(css(parts)).all(box => box.height > 30.0)

  forget_it(tab)
  expect warnings(tab)
    == ["This browser couldn't save the change, so The Kite's picture may come back."]
  expect not tab.has_text(css("body"), "couldn't be saved")
}

test "the warning comes into sight when a later picture, which doesn't open, can't be saved" {
  set_time_limit(120s)
  (width, height) = each((844, 390), (320, 568))
  tab = open_tab("/")
  tab.resize(width, height)
  solve(tab, "The Kite", 10, -35)
  tab.set_storage_full(true)
  flash_stone(tab, "The Kite", 42, -19)
  expect warnings(tab) == [kite_unsaved]
  expect_in_sight(tab, "#introduction .warning", screen_of(width, height))
}

test "full storage can still be read, and a hidden tab that hears of a win has no warning" {
  tab = open_blank_tab()
  tab.set_storage_full(true)
  tab.visit("/")
  tab.set_storage_full(false)
  tab.hide()
  solve(open_tab("/"), "The Kite", 10, -35)
  wait(5s)
  expect tab.is_visible("1 of 9 stones solved") and warnings(tab).is_empty()
}

test "unsaved pictures are named in the tray's order, below a forgetting that wasn't saved" {
  tab = open_with_full_storage()
  solve(tab, "The Kite", 10, -35)
  solve(tab, "The Prism", 110, -135)
  solve(tab, "The Shard", 231, -135)
  ending = "couldn't be saved, and may be lost when this tab closes."
  expect warnings(tab) == ["The pictures of The Prism, The Shard and The Kite {ending}"]
  forget_it(tab)
  expect tab.count(css(".warning")) == 2
    and warnings(tab) == [
      "This browser couldn't save the change, so The Shard's picture may come back.",
      "The pictures of The Prism and The Kite {ending}",
    ]
}

test "the browser asks before a tab is closed only while a picture is unsaved" {
  (wins, questions) = each((0, 0), (1, 1), (2, 0))
  tab = open_tab("/")
  if wins >= 1 {
    tab.set_storage_full(true)
    solve(tab, "The Kite", 10, -35)
  }

  if wins >= 2 {
    tab.set_storage_full(false)
    solve(tab, "The Prism", 110, -135)
  }

  // A reload leaves the page as closing does, and keeps the tab to ask about.
  tab.reload()
  expect tab.browser_messages() == List.filled(questions, "Leave site?")
}

test "a Sound switch that can't be saved gets Stet's notice, and no warning about pictures" {
  tab = open_with_full_storage()
  tab.click("Sound on")
  expect tab.is_visible("Sound off") and tab.is_visible("Dismiss")
  expect tab.is_visible("Your changes couldn't be saved on this device.")
  wait(4s)
  expect warnings(tab).is_empty()
}

test "a picture that couldn't be saved stays, with its warning, when another tab wins" {
  first = open_tab("/")
  first.set_storage_full(true)
  solve(first, "The Prism", 110, -135)
  first.set_storage_full(false)
  solve(open_tab("/"), "The Kite", 10, -35)
  expect first.is_visible("2 of 9 stones solved")
  expect first.count(css("#picture-1, #picture-3")) == 2
  expect warnings(first)
    == ["The Prism's picture couldn't be saved, and may be lost when this tab closes."]
}
