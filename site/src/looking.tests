import test_tabs { BrowserTab, css, open_tab, wait }
import ./helpers {
  aim_at, aim_of, flash_and_skip, flash_at, listed_leads, lit_cups, look_at, look_from,
}

with test_tabs

fn looked_at(tab: BrowserTab) -> List<Text> { tab.texts(css("#look-back .reading")) }

test "The Kite can be solved by working back from its orange cup" {
  tab = open_tab("/")
  tab.click("The Kite")
  tab.click("Look back from orange")
  expect aim_of(tab) == (175, -30) and looked_at(tab) == ["facet 3, 1% along"]
  expect listed_leads(tab) == ["facet 1, 79% along, at -27.0°"]

  look_at(tab, 13)
  expect aim_of(tab) == (175, -30) and listed_leads(tab) == ["facet 1, 89% along, at -8.5°"]
  tab.click(css(".lead"))
  flash_and_skip(tab)
  expect lit_cups(tab) == ["O"] and tab.texts(css("#news-indigo")) == ["right facet, but 1.8° wide"]
  expect looked_at(tab) == ["facet 3, 13% along"]
  expect listed_leads(tab) == ["facet 1, 89% along, at -8.5°"]

  tab.click("Look at on a step")
  expect listed_leads(tab) == ["facet 1, 85% along, at -9.5°"]
  tab.click(css(".lead"))
  flash_and_skip(tab)
  expect tab.is_visible("The Kite, solved")
}

test "a glint is no lead, and each cup keeps its spot until the page is reloaded" {
  tab = open_tab("/")
  look_from(tab, "The Peppered Pear", "orange", 51)
  expect listed_leads(tab).is_empty() and tab.is_visible("No way in from here")
  tab.click("Look back from blue")
  expect looked_at(tab) == ["facet 4, 1% along"]
  expect tab.texts(css(".verdict [aria-pressed='true'] b")) == ["Blue"]
  tab.click("Look back from orange")
  expect looked_at(tab) == ["facet 4, 51% along"]

  tab.click("The Kite")
  tab.click("Look back from orange")
  expect looked_at(tab) == ["facet 3, 1% along"]
  is_reloaded = each(false, true)
  if is_reloaded { tab.reload() }
  tab.click("The Peppered Pear")
  tab.click("Look back from orange")
  expect looked_at(tab) == [if is_reloaded { "facet 4, 1% along" } else { "facet 4, 51% along" }]
}

test "only true leads are listed, brightest first" {
  tab = open_tab("/")
  look_from(tab, "The Feather", "red", 41)
  expect listed_leads(tab).is_empty() and tab.is_visible("No way in from here")
  look_from(tab, "The Doublet", "red", 77)
  expect listed_leads(tab) == ["facet 2, 43% along, at 62.0°"]
  expect not tab.is_visible("No way in from here")
  look_from(tab, "The Shard", "green", 35)
  expect listed_leads(tab) == ["facet 3, 25% along, at -8.0°"]
  look_from(tab, "The Brilliant", "violet", 51)
  expect listed_leads(tab) == ["facet 2, 17% along, at 77.5°", "facet 1, 21% along, at 1.0°"]
}

test "Look at stops at each end of the facet" {
  tab = open_tab("/")
  look_from(tab, "The Kite", "orange", 1)
  tab.click("Look at back a step")
  expect looked_at(tab) == ["facet 3, 1% along"]
  look_at(tab, 97)
  tab.click("Look at on a step")
  tab.click("Look at on a step")
  expect looked_at(tab) == ["facet 3, 99% along"]
}

test "pressing the cup again, Escape or changing stones stops looking back" {
  tab = open_tab("/")
  look_from(tab, "The Kite", "orange", 13)

  // None of these does.
  tab.click("The Kite")
  aim_at(tab, 3, 4)
  tab.click("How to play")
  tab.press("escape")
  expect tab.count(css("dialog")) == 0 and looked_at(tab) == ["facet 3, 13% along"]

  match each(1, 2, 3) {
    1 => tab.click("Look back from orange")
    2 => tab.press("escape")
    else => {
      tab.click("The Peppered Pear")
      tab.click("The Kite")
    }
  }

  expect looked_at(tab).is_empty() and listed_leads(tab).is_empty() and aim_of(tab) == (3, 4)
  expect tab.count(css(".verdict [aria-pressed='true']")) == 0
}

test "choosing a cup or moving its spot puts a flash aside" {
  tab = open_tab("/")
  look_from(tab, "The Kite", "orange", 15)
  tab.click(css(".lead"))
  tab.click("Flash")
  wait(300ms)
  tab.click(each("Look back from indigo", "Look at on a step"))
  wait(20s)
  expect tab.count(css(".afterglow .spark")) == 7 and lit_cups(tab).is_empty()
  expect tab.is_disabled("Time") and tab.is_visible("0 of 9 stones solved")
}

test "a step that goes nowhere leaves a flash alone, and so does stopping" {
  tab = open_tab("/")
  look_from(tab, "The Kite", "orange", 1)
  tab.click(css(".lead"))
  flash_and_skip(tab)
  tab.click(each("Look at back a step", "Look back from orange"))
  expect lit_cups(tab) == ["O"]
}

test "it all works by keyboard, and Escape hands the focus back to the cup" {
  tab = open_tab("/")
  tab.click("The Kite")
  tab.press_in("Look back from indigo", "enter")
  tab.press_in("Look back from orange", "space")
  for _ in 0..3 { tab.press("tab") }
  expect tab.is_focused("Look at")
  for _ in 0..6 { tab.press("right") }
  for key in ["tab", "tab", "enter", "f"] { tab.press(key) }
  expect aim_of(tab) == (44, -17) and tab.is_enabled("Time")
  tab.press("escape")
  expect looked_at(tab).is_empty() and tab.is_focused("Look back from orange")
}

test "a winning lead lights no cup and changes no picture, even if its flash was begun" {
  set_time_limit(120s)
  tab = open_tab("/")
  tab.set_frame_rate(4)
  look_from(tab, "The Kite", "orange", 15)
  flash_at(tab, 10, -35)
  tab.click("Close")
  picture = tab.attribute(css("#picture-3 .beam.red > polyline:first-of-type"), "points")
  is_fired = each(false, true)
  tab.click(css(".lead"))
  if is_fired { tab.click("Flash") }

  for control in [
    "Look at on a step",
    "Look at back a step",
    css(".lead"),
    "Look back from indigo",
  ] {
    tab.click(control)
    wait(10s)
    expect lit_cups(tab).is_empty()
  }

  expect aim_of(tab) == (42, -19) and picture is not none
  tab.reload()
  expect tab.attribute(css("#picture-3 .beam.red > polyline:first-of-type"), "points") == picture
}

test "leads beside a corner are listed on the facet that their ray left by" {
  tab = open_tab("/")
  look_from(tab, "The Brilliant", "red", 49)
  expect listed_leads(tab) == ["facet 1, 1% along, at -2.0°"]
  look_from(tab, "The Brilliant", "green", 55)
  expect listed_leads(tab) == ["facet 4, 99% along, at -44.5°", "facet 3, 37% along, at -44.5°"]
}
