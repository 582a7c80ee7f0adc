import test_tabs { css, open_tab }
import ./helpers { aim_at, flash_and_skip, readings }

test "hints lead, a step at a time, to an aim that solves the stone" with test_tabs {
  tab = open_tab("/")
  tab.click("Hint")
  expect tab.is_visible("Try going in by facet 3.")
  expect tab.attribute(css(".hint-mark"), "points") == "-155.0,105.0 0.0,-175.0"

  tab.click("The Kite")
  expect tab.count(css(".hint-mark")) == 0
  tab.click("The Prism")

  tab.click("Hint")
  expect tab.is_visible("Try facet 3, 21% along.")
  tab.click("Hint")
  expect tab.is_visible("Try facet 3, 21% along, at -67.5°.") and tab.is_disabled("Hint")

  aim_at(tab, 110, -135)
  expect readings(tab) == ["facet 3, 21% along", "-67.5°"]
  expect tab.attribute(css(".hint-mark"), "points") == tab.attribute(css(".sight"), "points")
  flash_and_skip(tab)
  expect tab.is_visible("The Prism, solved")
}
