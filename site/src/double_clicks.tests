import test_tabs { BoundingBox, BrowserTab, css, open_tab, wait }
import ./helpers { aim_at, aim_of, flash_and_skip, open_phone }

with test_tabs

fn open_at_picture(is_touch: Bool, stone: Str, spot: Int, tilt: Int) -> BrowserTab {
  tab = if is_touch { open_phone() } else { open_tab("/") }
  tab.click(stone)
  aim_at(tab, spot, tilt)
  flash_and_skip(tab)
  tab
}

// Presses whatever is now at the middle of `place`, or `right` pixels from it.
fn press_at(tab: BrowserTab, is_touch: Bool, place: BoundingBox, right: F64 = 0.0) {
  page = tab.bounding_box(css("main"))
  x = place.x + place.width / 2.0 + right - page.x
  y = place.y + place.height / 2.0 - page.y
  if is_touch {
    tab.finger_down(css("main"), x, y)
    tab.finger_up()
  } else {
    tab.point_at(css("main"), x, y)
    tab.pointer_down()
    tab.pointer_up()
  }
}

test "a double click or tap on Forget it leaves the stone as new, and the bench then works" {
  is_touch = each(false, true)
  tab = open_at_picture(is_touch, "The Sovereign", 356, 72)
  tab.click("Forget")
  place = tab.bounding_box("Forget it")
  if is_touch {
    for _ in 0..2 { press_at(tab, is_touch, place) }
  } else {
    tab.double_click("Forget it")
  }

  expect aim_of(tab) == (425, 0) and tab.is_visible("0 of 9 stones solved")
  expect tab.count(css("#look-back")) == 0 and tab.is_disabled("Time")
  wait(1s)
  press_at(tab, is_touch, place)
  expect aim_of(tab) != (425, 0)
}

test "a double click on Next stone leaves that stone's first aim, and keys work at once" {
  tab = open_at_picture(false, "The Kite", 10, -35)
  tab.double_click("Next stone")
  expect tab.texts(css("h2")) == ["The Brilliant"] and aim_of(tab) == (38, -70)
  tab.press("d")
  expect aim_of(tab) == (39, -70)
}
