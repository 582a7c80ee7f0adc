import test_tabs { BrowserTab, css, open_blank_tab, open_tab }
import ./helpers { aim_of, flash_and_skip, listed_leads, look_from, open_phone, readings }
import ./rules/puzzles { puzzles }

with test_tabs

test "the bench shows the stone, its cups and their facets" {
  tab = open_tab("/")
  expect tab.attribute(css("#bench .outline"), "points") == "0.0,-175.0 155.0,105.0 -155.0,105.0"
  expect tab.texts(css(".cup")) == ["R", "V"]
  expect tab.attribute(css(".cup", text: "R"), "transform") == "translate(304 23)"
  expect tab.attribute(css(".stripe[stroke='#ff3b47']"), "points") == "5.2,-177.9 160.2,102.1"
  tab.click("The Kite")
  expect tab.attribute(css(".stripe[stroke='#ff8f26']"), "points") == "-5.2,202.9 -150.2,-57.1"
}

test "stripes on one facet don't hide each other, and facets are numbered as the list has them" {
  tab = open_tab("/")
  expect tab.attribute(css(".stripe[stroke='#c457ff']"), "points") == "9.6,-180.3 164.6,99.7"
  expect tab.texts(css(".facet-number")) == ["1", "2", "3"]
  expect tab.attribute(css(".facet-number", text: "2"), "y") == "74"
}

fn move_to(tab: BrowserTab, x: F64, y: F64) { tab.point_at(css("#bench"), x, y) }

test "dragging from the stone moves the entry, and dragging outside it swings the lamp" {
  tab = open_tab("/")
  move_to(tab, 0.0, 0.0)
  tab.pointer_down()
  move_to(tab, 77.5, 140.0)
  tab.pointer_up()
  expect readings(tab) == ["facet 2, 25% along", "-48.0°"]

  move_to(tab, 77.5, 300.0)
  tab.pointer_down()
  move_to(tab, -122.5, 305.0)
  tab.pointer_up()
  move_to(tab, 200.0, 200.0)
  expect readings(tab) == ["facet 2, 25% along", "45.0°"]
}

test "only the latest finger steers" {
  tab = open_blank_tab()
  tab.add_touch_screen()
  tab.visit("/")
  tab.finger_down(css("#bench"), -300.0, 0.0)
  tab.finger_down(css("#bench"), 77.5, 95.0, finger: 2)
  held = readings(tab)
  tab.finger_move(css("#bench"), -200.0, -200.0)
  tab.finger_up()
  expect readings(tab) == held and held[0] == "facet 2, 25% along"
  tab.finger_move(css("#bench"), -77.5, 95.0, finger: 2)
  expect readings(tab) == ["facet 2, 75% along", held[1]]
}

fn chosen_cups(tab: BrowserTab) -> List<Text> { tab.texts(css(".verdict [aria-pressed='true'] b")) }

fn touch(tab: BrowserTab, point: Vector) {
  tab.finger_down(css("#bench"), point.x, point.y)
  tab.finger_up()
}

test "pressing a cup looks back from it, and never moves the lamp, even if the pointer strays" {
  tab = open_tab("/")
  tab.click("The Kite")
  move_to(tab, -34.0, 303.0)
  tab.pointer_down()
  move_to(tab, 200.0, 200.0)
  tab.pointer_up()
  expect chosen_cups(tab) == ["Orange"] and listed_leads(tab) == ["facet 1, 79% along, at -27.0°"]
  tab.click(css(".cup", text: "I"))
  expect chosen_cups(tab) == ["Indigo"]
  tab.click(css(".cup", text: "I"))
  expect chosen_cups(tab).is_empty() and aim_of(tab) == (175, -30)

  // Just beside the cup, a mouse swings the lamp as it does anywhere else.
  move_to(tab, -64.0, 303.0)
  tab.pointer_down()
  tab.pointer_up()
  expect chosen_cups(tab).is_empty() and aim_of(tab) != (175, -30)
}

test "the right mouse button neither aims nor chooses a cup" {
  tab = open_tab("/")
  tab.click("The Kite")
  for place in [css("#bench"), css(".cup", text: "O")] {
    tab.right_click(place)
    expect aim_of(tab) == (175, -30) and chosen_cups(tab).is_empty()
  }

  tab.click(css("#bench"))
  expect aim_of(tab) != (175, -30)
}

test "on a phone, a finger that just misses a cup gets the nearest, however crowded they are" {
  tab = open_phone()
  tab.click("The Sovereign")
  for cup in puzzles[8].cups {
    touch(tab, cup.center * 0.88)
    expect chosen_cups(tab) == [cup.color.label] and aim_of(tab) == (425, 0)
  }
}

test "pressing a ghost lamp takes its exact aim and doesn't fire, though the finger wobbles" {
  tab = open_phone()
  look_from(tab, "The Doublet", "red", 1)
  for (spot, tilt) in [(284, 68), (298, 68), (309, -54), (309, -54)] {
    middle = Aim { spot, tilt }.course(puzzles[6].stone).point_at(-20.0)
    tab.finger_down(css("#bench"), middle.x, middle.y + 5.0)
    tab.finger_move(css("#bench"), middle.x + 4.0, middle.y - 5.0)
    tab.finger_up()
    expect aim_of(tab) == (spot, tilt) and tab.is_disabled("Time") and chosen_cups(tab) == ["Red"]
  }
}

test "the lamp can be dragged off the ghost that it stands on" {
  tab = open_tab("/")
  look_from(tab, "The Kite", "orange", 13)
  tab.click(css(".ghost-lamp"))
  expect aim_of(tab) == (44, -17)
  tab.hover(css(".barrel"))
  tab.pointer_down()
  move_to(tab, 330.0, -190.0)
  tab.pointer_up()
  expect aim_of(tab) == (44, 45) and chosen_cups(tab) == ["Orange"]
}

test "a ghost lamp isn't pressed if the touch is canceled, or if a flash has hidden it" {
  tab = open_phone()
  look_from(tab, "The Kite", "orange", 13)
  middle = Aim { spot: 44, tilt: -17 }.course(puzzles[2].stone).point_at(-20.0)
  tab.finger_down(css("#bench"), middle.x, middle.y)
  tab.cancel_touch()
  expect aim_of(tab) == (175, -30)
  flash_and_skip(tab)
  touch(tab, middle)
  expect aim_of(tab) != (44, -17)
}
