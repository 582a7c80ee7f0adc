import test_tabs { css, open_tab }
import ./helpers { are_columns_empty }

with test_tabs

test "the columns are empty while a player aims, and fill at a flash" {
  tab = open_tab("/")
  tab.click("The Kite")
  expect are_columns_empty(tab)
  tab.click("Flash")
  expect tab.count(css(".tube .moving[style='height: 100%;']")) == 7
  if each(false, true) { tab.click("Skip to the end") }
  tab.click("Angle on a step")
  expect are_columns_empty(tab)
}
