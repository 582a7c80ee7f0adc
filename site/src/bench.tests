import test_tabs { BrowserTab, css, open_blank_tab, open_tab }
import ./helpers { readings }

with test_tabs

fn move_to(tab: BrowserTab, x: F64, y: F64) { tab.point_at(css("#bench"), x, y) }

test "dragging from the stone moves the entry, and dragging outside it swings the lamp" {
  tab = open_tab("/")
  move_to(tab, 0.0, 0.0)
  tab.pointer_down()
  move_to(tab, 77.5, 140.0)
  tab.pointer_up()
  expect readings(tab) == ["facet 2, 25% along", "-48.0°"]

  move_to(tab, 77.5, 300.0)
  tab.pointer_down()
  move_to(tab, -122.5, 305.0)
  tab.pointer_up()
  move_to(tab, 200.0, 200.0)
  expect readings(tab) == ["facet 2, 25% along", "45.0°"]
}

test "only the latest finger steers" {
  tab = open_blank_tab()
  tab.add_touch_screen()
  tab.visit("/")
  tab.finger_down(css("#bench"), -300.0, 0.0)
  tab.finger_down(css("#bench"), 77.5, 95.0, finger: 2)
  held = readings(tab)
  tab.finger_move(css("#bench"), -200.0, -200.0)
  tab.finger_up()
  expect readings(tab) == held and held[0] == "facet 2, 25% along"
  tab.finger_move(css("#bench"), -77.5, 95.0, finger: 2)
  expect readings(tab) == ["facet 2, 75% along", held[1]]
}
