import test_tabs { BrowserTab, css, open_tab }

with test_tabs

fn count_empty_parts(tab: BrowserTab) -> Int { tab.count(css(".tube i[style='height: 0%;']")) }

test "the columns are empty while a player aims, and fill at a flash" {
  tab = open_tab("/")
  tab.click("The Kite")
  expect count_empty_parts(tab) == 7 * 4
  tab.click("Flash")
  expect tab.count(css(".tube .moving[style='height: 100%;']")) == 7
  if each(false, true) { tab.click("Skip to the end") }
  tab.click("Angle on a step")
  expect count_empty_parts(tab) == 7 * 4
}
