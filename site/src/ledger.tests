// The figures for The Prism were worked out from the textbook's formulas.
import test_tabs { css, open_tab }
import ./helpers { are_columns_empty, flash_and_skip, flash_at }

with test_tabs

test "the columns are empty while a player aims, and fill at a flash" {
  tab = open_tab("/")
  tab.click("The Kite")
  expect are_columns_empty(tab)
  tab.click("Flash")
  expect tab.count(css(".tube .moving[style='height: 100%;']")) == 7
  if each(false, true) { tab.click("Skip to the end") }
  tab.click("Angle on a step")
  expect are_columns_empty(tab)
}

test "following a color shows where its light went, and dims the others" {
  tab = open_tab("/")
  flash_and_skip(tab)
  tab.click("Follow red")
  expect tab.has_text(css(".account"), "Red: 0% moving, 89.1% caught, 10.")
  expect (tab.attribute(css(".gauge.red .caught"), "style") else "").contains("89.1%")
  expect (tab.attribute(css(".gauge.red .escaped"), "style") else "").contains("10.")
  expect tab.count(css(".beam[opacity='1']")) == 1
    and tab.attribute(css(".beam.red"), "opacity") == "1"

  flash_at(tab, 124, -40)
  for _ in 0..2 { tab.click("Follow violet") }
  expect tab.count(css(".beam[opacity='1']")) == 7
}

test "a color's account starts with all of it moving, and shows what carbon swallowed" {
  tab = open_tab("/")
  tab.click("The Peppered Pear")

  // Head-on, zircon reflects (0.95 / 2.95)² of green. The rest goes straight up to the carbon.
  flash_at(tab, 175, 0)
  tab.click("Follow green")
  expect tab.texts(css(".account"))
    == ["Green: 0% moving, 0% caught, 10.4% gone off the bench, 89.6% lost in the stone."]
  expect tab.attribute(css(".gauge.green .lost"), "style") == "height: 89.6%;"

  tab.type("Time", "1")
  expect tab.texts(css(".account"))
    == ["Green: 100% moving, 0% caught, 0% gone off the bench, 0% lost in the stone."]
  expect tab.attribute(css(".gauge.green .moving"), "style") == "height: 100%;"
}

fn prism_account(spot: Int, tilt: Int, color: Str) -> Text {
  tab = open_tab("/")
  flash_at(tab, spot, tilt)
  tab.click("Follow {color}")
  tab.texts(css(".account"))[0]
}

test "a dark cup's account doesn't show the tenth that would light it" {
  // It catches 9.986%.
  expect prism_account(84, -80, "red").contains(" 9.9% caught")
}

test "an account's figures add up to 100%" {
  // To the nearest tenth, each of the last three would be rounded up.
  words = prism_account(0, -170, "violet").split(' ').list()
  figures = words.filter_map(word => word.strip_suffix("%")?.to_float())
  expect figures.size == 4 and figures.sum().is_near(100.0, 1e-9)
}
