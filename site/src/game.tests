import test_tabs { css, open_blank_tab, open_tab, wait }
import ./helpers { aim_at, flash_at, lit_cups }

with test_tabs

test "a flash sets off in seven colors, and lights the cups only when it gets to them" {
  tab = open_tab("/")
  tab.set_frame_rate(10)
  aim_at(tab, 110, -135)
  tab.click("Flash")
  wait(500ms)
  expect tab.count(css(".spark")) == 7 and lit_cups(tab).is_empty()
  wait(10s)
  expect tab.count(css(".spark")) == 0 and lit_cups(tab) == ["R", "V"]

  tab.click("Close")
  tab.click("Flash")
  wait(500ms)
  expect tab.count(css(".spark")) == 7 and lit_cups(tab).is_empty()
}

test "aiming again stops a flash where it is" {
  tab = open_tab("/")
  aim_at(tab, 110, -135)
  tab.click("Flash")
  wait(300ms)
  tab.click("Angle on a step")
  wait(20s)
  expect tab.count(css(".afterglow .spark")) == 7 and lit_cups(tab).is_empty()
  expect tab.is_disabled("Time") and tab.is_disabled("Skip to the end")
}

test "time can be wound back, and stays where it's put" {
  tab = open_tab("/")
  flash_at(tab, 110, -135)
  expect lit_cups(tab) == ["R", "V"]
  tab.click("Close")
  tab.type("Time", "5")
  wait(5s)
  expect tab.value("Time") == "5"
  expect tab.count(css("#bench .spark")) == 7 and lit_cups(tab).is_empty()
}

test "playback starts slowly, and speeds up" {
  tab = open_tab("/")
  tab.set_frame_rate(10)
  tab.click("Flash")
  wait(1s)
  early = tab.value("Time").to_int() else panic("the slider has no number")
  wait(1s)
  later = tab.value("Time").to_int() else panic("the slider has no number")
  expect 0 < early and later < 500 and later - early > early * 5 / 4
}

test "the longest flash of all, which turns 2,719 times, plays out in half a minute" {
  set_time_limit(5m)
  tab = open_tab("/")
  tab.set_frame_rate(10)
  tab.click("The Sovereign")
  aim_at(tab, 220, -29)
  tab.click("Flash")
  wait(30s)
  expect tab.value("Time") == "500" and tab.count(css(".fan polyline")) > 2_719
}

test "a newcomer is shown a flash, unless they've asked for less motion" {
  is_reduced = each(false, true)
  tab = open_blank_tab()
  tab.set_reduced_motion(is_reduced)
  tab.visit("/")
  tab.set_frame_rate(10)
  wait(6s)
  expect lit_cups(tab).size == (if is_reduced { 0 } else { 1 })
  expect tab.is_visible("0 of 9 stones solved") and tab.count(css(".coaching")) == 1
  tab.click("The Kite")
  expect tab.count(css(".coaching")) == 0
}
