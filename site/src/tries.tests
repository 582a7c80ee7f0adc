import test_tabs { BrowserTab, css, open_tab, wait }
import ./helpers {
  aim_at, aim_of, flash_and_skip, flash_at, flash_stone, lit_cups, look_at, look_from,
}

with test_tabs

fn best_try(tab: BrowserTab) -> Text? {
  tab.texts(css("button")).first_where(it => it.starts_with("Best try"))
}

test "a lead says how many cups it lit once its aim has been tried, and not before" {
  tab = open_tab("/")
  look_from(tab, "The Kite", "orange", 13)
  if each(false, true) { tab.click(css(".lead")) } else { aim_at(tab, 44, -17) }
  tab.click("Flash")
  expect tab.texts(css(".lead")) == ["facet 1, 89% along, at -8.5°"]
  tab.click("Skip to the end")
  expect tab.texts(css(".lead")) == ["facet 1, 89% along, at -8.5° lit 1 of 2"]

  // This one wins. It isn't tried by its Entry alone, its Angle alone, or at another stone.
  flash_at(tab, 42, -60)
  flash_at(tab, 60, -19)
  flash_stone(tab, "The Shard", 42, -19)
  look_from(tab, "The Kite", "orange", 15)
  expect tab.texts(css(".lead")) == ["facet 1, 85% along, at -9.5°"]
}

test "Best try goes back to the stone's try that lit the most, until the page is reloaded" {
  set_time_limit(120s)
  tab = open_tab("/")
  look_from(tab, "The Sovereign", "green", 1)
  for (percent, aim, count) in [(39, (362, 72), 5), (41, (358, 72), 6), (51, (252, -63), 3)] {
    look_at(tab, percent)
    tab.click(css(".lead"))
    flash_and_skip(tab)
    expect aim_of(tab) == aim and lit_cups(tab).size == count
    expect tab.texts(css(".lead small")) == ["lit {count} of 7"]
  }

  tab.click("The Kite")
  expect best_try(tab) is none
  tab.click("The Sovereign")
  tab.click("Best try: lit 6 of 7")
  expect aim_of(tab) == (358, 72) and tab.is_disabled("Time")
  tab.reload()
  tab.click("The Sovereign")
  expect best_try(tab) is none
}

test "a flash is a try however it gets to its end, unless it's the opening flash" {
  is_fired = each(false, true)
  tab = open_tab("/")
  tab.set_frame_rate(4)
  if is_fired { tab.click("Flash") }
  match each(1, 2, 3) {
    1 => wait(20s)
    2 => tab.click("Skip to the end")
    else => {
      tab.type("Time", "499")
      expect lit_cups(tab) == ["R"] and best_try(tab) is none
      tab.type("Time", "500")
    }
  }

  expect tab.value("Time") == "500" and lit_cups(tab) == ["R"]
  tab.type("Time", "0")
  expect best_try(tab) == (if is_fired { some("Best try: lit 1 of 2") } else { none })
}

test "a try that lit no cup isn't offered" {
  tab = open_tab("/")
  flash_at(tab, 124, -40)
  expect best_try(tab) is none
}

test "a tie goes to the latest try, and a flash that's put aside isn't one" {
  tab = open_tab("/")
  tab.click("The Kite")
  for (spot, tilt) in [(44, -17), (47, -15)] {
    flash_at(tab, spot, tilt)
    expect lit_cups(tab) == ["O"]
  }

  aim_at(tab, 42, -19)
  tab.click("Flash")
  wait(300ms)
  tab.click(css(".cup", text: "I"))
  wait(20s)
  expect lit_cups(tab).is_empty() and tab.is_visible("0 of 9 stones solved")
  tab.click("Best try: lit 1 of 2")
  expect aim_of(tab) == (47, -15)

  // Trying an aim again makes it the latest.
  flash_at(tab, 44, -17)
  aim_at(tab, 0, 0)
  tab.click("Best try: lit 1 of 2")
  expect aim_of(tab) == (44, -17)
}
