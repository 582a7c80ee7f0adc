import test_tabs { BrowserTab, css }

pub fn aim_at(tab: BrowserTab, spot: Int, tilt: Int) {
  tab.type("Entry", "{spot}")
  tab.type("Angle", "{tilt}")
}

pub fn readings(tab: BrowserTab) -> List<Text> { tab.texts(css(".reading")) }
