import test_tabs { BrowserTab, css, open_tab }
import ../helpers { aim_at, flash_and_skip, listed_leads, look_from }
import ../rules/leads { Look }
import ../rules/puzzles { puzzles }

with test_tabs

fn beams_and_ghosts(tab: BrowserTab) -> (Int, Int) {
  (tab.count(css(".back-beam")), tab.count(css(".ghost-lamp")))
}

test "the beam runs from the cup's center to the spot, in the cup's color and with no spark" {
  tab = open_tab("/")
  look_from(tab, "The Kite", "orange", 51)
  expect tab.attribute(css(".back-beam"), "stroke") == "#ff8f26"
  expect tab.count(css(".back-beam polyline[points='-34.0,303.0 -74.0,67.4']")) == 1
  expect tab.count(css(".chosen-cup[cx='-34'][cy='303']")) == 1
  expect tab.count(css(".looked-at[d^='M -74.0,67.4 ']")) == 1
  expect tab.count(css(".spark, #bench .fan, .cup.lit")) == 0
}

test "every ray of the longest beam is drawn at once" {
  rays = Look { cup: puzzles[8].cups[5], spot: 26 }.beam(puzzles[8].stone).rays
  lines = rays.filter(it => it.length > 0.0).map(it => {
    ".back-beam polyline[points='{points([it.light.course.from, it.end_point()])}']"
  })

  tab = open_tab("/")
  look_from(tab, "The Sovereign", "indigo", 53)
  expect lines.size > 50 and tab.count(css(".back-beam polyline")) == lines.size
  expect tab.count(css(lines.join(", "))) == lines.size
}

test "each lead has a ghost lamp, just where it puts the real one" {
  tab = open_tab("/")
  look_from(tab, "The Doublet", "red", 1)
  expect beams_and_ghosts(tab) == (1, 3)
  for lead in listed_leads(tab) {
    tab.click(lead)
    place = tab.attribute(css(".lamp"), "transform") else panic("the lamp is nowhere")
    expect tab.count(css(".ghost-lamp[transform='{place}']")) == 1
  }

  tab.press("escape")
  expect beams_and_ghosts(tab) == (0, 0) and tab.count(css(".chosen-cup, .looked-at")) == 0
}

test "Flash hides the beam and the ghost lamps, until a cup is chosen or its spot moves" {
  tab = open_tab("/")
  look_from(tab, "The Kite", "orange", 13)
  flash_and_skip(tab)
  expect beams_and_ghosts(tab) == (0, 0) and tab.count(css(".chosen-cup, .looked-at")) == 2
  aim_at(tab, 3, 4)
  tab.click(css(".lead"))
  expect beams_and_ghosts(tab) == (0, 0)
  tab.click(each("Look at on a step", "Look back from indigo"))
  expect beams_and_ghosts(tab) == (1, 1)
}
