import test_tabs { css, open_tab }
import ./helpers { aim_at, readings }

with test_tabs

test "the sliders move the lamp's line of sight" {
  tab = open_tab("/")
  aim_at(tab, 62, 0)
  expect readings(tab) == ["facet 2, 25% along", "0.0°"]
  expect tab.attribute(css(".sight"), "points") == "77.5,351.6 77.5,105.0"
}

test "single steps go round the stone, and stop at the widest angle" {
  tab = open_tab("/")
  aim_at(tab, 0, 169)
  tab.click("Entry back a step")
  tab.click("Angle on a step")
  tab.click("Angle on a step")
  expect readings(tab) == ["facet 3, 99% along", "85.0°"]
}
