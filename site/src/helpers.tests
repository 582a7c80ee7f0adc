import test_tabs { BrowserTab, css }

pub fn aim_at(tab: BrowserTab, spot: Int, tilt: Int) {
  tab.type("Entry", "{spot}")
  tab.type("Angle", "{tilt}")
}

pub fn readings(tab: BrowserTab) -> List<Text> { tab.texts(css(".reading")) }

pub fn flash_and_skip(tab: BrowserTab) {
  tab.click("Flash")
  tab.click("Skip to the end")
}

pub fn lit_cups(tab: BrowserTab) -> List<Text> { tab.texts(css(".cup.lit")) }
