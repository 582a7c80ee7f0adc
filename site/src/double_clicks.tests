import test_tabs { BoundingBox, BrowserTab, css, open_tab, wait }
import ./helpers { aim_of, flash_stone, open_phone_if }

with test_tabs

// Presses whatever is now at the middle of `place`, or `right` pixels from it.
fn press_at(tab: BrowserTab, is_touch: Bool, place: BoundingBox, right: F64 = 0.0) {
  layers = [css(".confirm"), css("dialog")]
  top = layers.first_where(it => tab.count(it) > 0) else css("main")
  page = tab.bounding_box(top)
  x = place.x + place.width / 2.0 + right - page.x
  y = place.y + place.height / 2.0 - page.y
  if is_touch {
    tab.finger_down(top, x, y)
    tab.finger_up()
  } else {
    tab.point_at(top, x, y)
    tab.pointer_down()
    tab.pointer_up()
  }
}

test "a double click or tap on Forget it leaves the stone as new, and the bench then works" {
  is_touch = each(false, true)
  tab = open_phone_if(is_touch)
  flash_stone(tab, "The Sovereign", 356, 72)
  tab.click("Forget")
  place = tab.bounding_box("Forget it")
  if is_touch {
    for _ in 0..2 { press_at(tab, is_touch, place) }
  } else {
    tab.double_click("Forget it")
  }

  expect aim_of(tab) == (425, 0) and tab.is_visible("0 of 9 stones solved")
  expect tab.count(css("#look-back")) == 0 and tab.is_disabled("Time")
  wait(1s)
  press_at(tab, is_touch, place)
  expect aim_of(tab) != (425, 0)
}

test "a double click on Next stone leaves that stone's first aim, and keys work at once" {
  tab = open_tab("/")
  flash_stone(tab, "The Kite", 10, -35)
  tab.double_click("Next stone")
  expect tab.texts(css("h2")) == ["The Brilliant"] and aim_of(tab) == (38, -70)
  tab.press("d")
  expect aim_of(tab) == (39, -70)
}

// The buttons to press in turn, from an open picture. The last closes a dialog.
const closings: List<List<Text>> = [
  ["Close"],
  ["Next stone"],
  ["Forget", "Keep it"],
  ["Forget", "Forget it"],
  ["Close", "How to play", "Back to the bench"],
]

test "whichever button closes a dialog, and whatever is under it, a second press does nothing" {
  set_time_limit(120s)
  (is_touch, buttons) = (each(false, true), closings[each(0..5)])
  tab = open_phone_if(is_touch)
  flash_stone(tab, "The Kite", 10, -35)
  for (width, height) in [(320, 568), (667, 360), (844, 390), (390, 844), (1024, 900)] {
    tab.resize(width, height)
    for button in buttons[..buttons.size - 1] {
      tab.click(button)
      wait(1s)
    }

    last = buttons[buttons.size - 1]
    tab.hover(last)
    place = tab.bounding_box(last)
    press_at(tab, is_touch, place)
    after_one = tab.screen()
    wait(450ms)
    press_at(tab, is_touch, place, right: 12.0)
    expect tab.screen() == after_one

    wait(1s)
    if tab.count(css("dialog")) > 0 { continue }
    flash_stone(tab, "The Kite", 10, -35)
    if tab.count(css("dialog")) == 0 { tab.click("See its picture") }
  }
}

test "a press elsewhere works at once, as does any press after a key has closed the picture" {
  (is_touch, is_key) = (each(false, true), each(false, true))
  tab = open_phone_if(is_touch)
  flash_stone(tab, "The Sovereign", 356, 72)
  tab.click("Forget")
  place = tab.bounding_box("Forget it")
  if is_key { tab.press_in("Forget it", "enter") } else { press_at(tab, is_touch, place) }
  press_at(tab, is_touch, place, right: if is_key { 0.0 } else { -50.0 })
  expect aim_of(tab) != (425, 0)
}

test "a button that closes nothing can be pressed twice" {
  tab = open_tab("/")
  flash_stone(tab, "The Kite", 10, -35)
  tab.double_click("Save")
  expect tab.downloads().size == 2
}
