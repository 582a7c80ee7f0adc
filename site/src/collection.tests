import test_tabs { css, open_tab, wait }
import ./helpers {
  aim_at, expect_picture, flash_and_skip, flash_at, lit_cups, readings, solve, warnings,
}

with test_tabs

test "a solved stone leaves a picture of the player's own flash, which outlasts a reload" {
  tab = open_tab("/")
  flash_at(tab, 112, -134)
  rays = tab.count(css("#bench .fan polyline"))
  tab.reload()
  expect tab.is_visible("1 of 9 stones solved") and tab.texts(css("h2")) == ["The Shard"]
  expect tab.count(css(".picture")) == 1 and tab.count(css("#picture-1 polyline")) == rays
  expect tab.count(css("#picture-1 polyline[points$=' -116.3,35.0']")) == 7
}

test "lighting only some of the cups solves nothing" {
  tab = open_tab("/")
  flash_and_skip(tab)
  expect lit_cups(tab) == ["R"] and tab.is_visible("0 of 9 stones solved")
}

test "one dark cup earns no picture, and doesn't spoil one that was earned" {
  set_time_limit(120s)
  (name, miss, winner, headline, caption) = each(
    ("The Shard", (223, -136), (231, -135), "2 of 3 cups lit", "facet 5 at -67.5°"),
    ("The Shard", (223, -161), (231, -135), "2 of 3 cups lit", "facet 5 at -67.5°"),
    ("The Sovereign", (365, 73), (356, 72), "6 of 7 cups lit", "facet 8 at 36.0°"),
  )
  tab = open_tab("/")
  tab.click(name)

  // If the page tried to save anything, it would now warn that it couldn't.
  tab.set_storage_full(true)
  flash_at(tab, miss.0, miss.1)
  expect tab.is_visible(headline) and tab.is_visible("0 of 9 stones solved")
  expect tab.count(css(".picture")) == 0 and warnings(tab, within: "body").is_empty()

  tab.set_storage_full(false)
  flash_at(tab, winner.0, winner.1)
  tab.click("Close")
  flash_at(tab, miss.0, miss.1)
  expect tab.is_visible(headline) and tab.is_visible("1 of 9 stones solved")
  tab.click("See its picture")
  expect tab.texts(css("dialog p")) == ["One flash, in by {caption}."]
}

test "changing stones in mid-flash solves neither, and keeps the aim" {
  tab = open_tab("/")
  aim_at(tab, 110, -135)
  tab.click("Flash")
  wait(200ms)
  tab.click("The Peppered Pear")
  wait(20s)
  expect tab.is_visible("0 of 9 stones solved") and tab.count(css(".fan")) == 0
  expect tab.texts(css(".cup")) == ["O", "B", "V"] and tab.count(css("#bench .part")) == 3
  tab.click("The Prism")
  expect readings(tab) == ["facet 3, 21% along", "-67.5°"]
}

test "two tabs that solve stones at the same time keep both" {
  (first, second) = (open_tab("/"), open_tab("/"))
  second.click("The Kite")
  aim_at(first, 110, -135)
  aim_at(second, 10, -35)
  for tab in [first, second] {
    tab.set_frame_rate(10)
    tab.click("Flash")
  }

  wait(5s)
  expect first.is_visible("2 of 9 stones solved") and second.is_visible("2 of 9 stones solved")
}

test "watching an old flash again doesn't replace a newer picture from another tab" {
  (first, second) = (open_tab("/"), open_tab("/"))
  flash_at(first, 110, -135)
  first.click("Close")
  flash_at(second, 110, -134)
  first.type("Time", "5")
  first.type("Time", "500")
  second.click("See its picture")
  expect second.texts(css("dialog p")) == ["One flash, in by facet 3 at -67.0°."]
}

type Look = wind_back | wind_on | skip | follow

test "a flash is kept once, however it's looked at afterward, and firing it again keeps it again" {
  set_time_limit(120s)
  tab = open_tab("/")
  flash_at(tab, 110, -135)
  tab.click("Close")
  other = open_tab("/")
  solve(other, "The Prism", 110, -134)

  // Each way of looking follows every other.
  for look in Look.all.flat_map(first => Look.all.flat_map(second => [first, second])) {
    match look {
      :wind_back => tab.type("Time", "5")
      :wind_on => tab.type("Time", "490")
      :skip => tab.click("Skip to the end")
      :follow => tab.click("Follow red")
    }

    expect_picture(other, 0, -134)
  }

  flash_and_skip(tab)
  expect_picture(other, 0, -135)
}
