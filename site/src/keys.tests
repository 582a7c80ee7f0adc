import test_tabs { css, open_tab }
import ./helpers { readings }

with test_tabs

test "the keys aim and fire, but not behind the help" {
  tab = open_tab("/")
  for key in ["d", "d", "a", "s", "s", "w"] { tab.press(key) }
  expect readings(tab) == ["facet 3, 51% along", "-48.5°"]
  tab.click("How to play")
  tab.press("f")
  expect tab.count(css(".guide")) == 1 and tab.is_disabled("Time")
  tab.click("Back to the bench")
  tab.press("f")
  expect tab.count(css(".guide")) == 0 and not tab.is_disabled("Time")
}
