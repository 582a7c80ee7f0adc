import test_tabs { BrowserTab, css, open_tab }
import ../helpers { aim_at, flash_and_skip, flash_stone }
import ../rules/aim { Aim }
import ../rules/puzzles { puzzles }

with test_tabs

test "rays are drawn where the light goes" {
  tab = open_tab("/")
  aim_at(tab, 62, 0)

  // It goes straight up from the base to the middle of the right side, and is reflected there.
  upward = "polyline[points='77.5,105.0 77.5,-35.0']"
  expect tab.count(css(".guide {upward}")) == 7

  // Red leaves the left side 33.7° above level, and the guide follows it for only 60 more.
  expect tab.count(css(".guide .red polyline[points='-37.6,-107.1 -87.5,-140.4']")) == 1
  flash_and_skip(tab)
  expect tab.attribute(css(".beam.green"), "stroke") == "#35e66e"
  expect tab.count(css(".fan {upward}")) == 7 and tab.count(css(".guide")) == 0
  expect tab.count(css(".fan polyline[points='77.5,-35.0 -37.6,-107.1']")) >= 7
}

// This solves the last stone, and has rays that are very faint and often turned.
const long_aim = Aim { spot: 350, tilt: 72 }

// The line that a ray should have drawn by then.
fn line_of(stretch: Ray, time: Int) -> Text {
  light = stretch.light
  share = min(1.0, F64(time - light.start) / F64(stretch.ticks))
  (from, to) = (light.course.from, light.course.point_at(stretch.length * share))
  "{from.x.to_fixed(1)},{from.y.to_fixed(1)} {to.x.to_fixed(1)},{to.y.to_fixed(1)}"
}

// Each color has one line for each ray that has set off, and no other.
fn expect_whole_fan(tab: BrowserTab, place: Str, fired: Flash, time: Int) {
  for beam in fired.beams {
    due = beam.rays.filter(it => it.length > 0.0 and it.light.start < time)
    lines = "{place} .beam.{beam.color.name}[stroke='{beam.color.paint}'][opacity='1'] polyline"
    exact = List.filled_by(due.size, i => {
      "{lines}:nth-of-type({i + 1})[points='{line_of(due[i], time)}']"
    })

    expect tab.count(css(lines)) == due.size
    expect tab.count(css(exact.join(", "))) == due.size
  }
}

test "the bench and the picture show every ray, however faint or often turned" {
  set_time_limit(120s)
  fired = puzzles[8].flash(long_aim)
  rays = fired.beams.flat_map(beam => beam.rays.filter(it => it.length > 0.0))
  expect rays.any(it => it.light.turns == 40) and rays.any(it => it.light.brightness < 5_200)

  tab = open_tab("/")
  flash_stone(tab, "The Sovereign", long_aim.spot, long_aim.tilt)
  for place in ["#bench", "#picture-0", "#picture-9"] {
    expect_whole_fan(tab, place, fired, fired.end())
  }

  // Winding back shortens the rays on the bench. Neither that nor following a color changes a
  // picture.
  tab.click("Close")
  tab.type("Time", "100")
  expect_whole_fan(tab, "#bench", fired, fired.end().ceil_div(5))
  tab.click("Follow red")
  expect_whole_fan(tab, "#picture-9", fired, fired.end())
}

test "each stone's picture has its whole fan, its flaws and its cups" {
  number = each(0..puzzles.size)
  (chosen, place) = (puzzles[number], "#picture-{number + 1}")
  tab = open_tab("/")
  kept = "\"{chosen.id}\":\{\"spot\":{chosen.answer.spot},\"tilt\":{chosen.answer.tilt}}"
  tab.store(:local, "one-flash", `{"aims":{` + kept + `}}`)
  fired = chosen.flash(chosen.answer)
  expect_whole_fan(tab, place, fired, fired.end())
  expect tab.count(css("{place} .outline")) == 1
  expect tab.count(css("{place} .part")) == chosen.stone.parts.size
  for cup in chosen.cups {
    center = "[cx='{cup.center.x}'][cy='{cup.center.y}']"
    expect tab.count(css("{place} circle{center}[fill='{cup.color.paint}']")) == 1
  }
}

test "the saved file has every ray, none is invisible, and a fainter one is never drawn brighter" {
  set_time_limit(120s)
  tab = open_tab("/")
  flash_stone(tab, "The Sovereign", long_aim.spot, long_aim.tilt)
  tab.click("Save")
  drawing = tab.downloads()[0].text()
  lines = drawing.split_text("<polyline").list()[1..]

  fired = puzzles[8].flash(long_aim)
  rays = fired.beams.flat_map(beam => beam.rays.filter(it => it.length > 0.0))
  expect lines.map(line => attribute_of(line, "points")) == rays.map(it => line_of(it, fired.end()))

  opacities =
    lines.map(line => attribute_of(line, "stroke-opacity").to_float() else panic("it's no number"))
  faintest_first = List
    .filled_by(rays.size, i => i)
    .sorted_by(i => rays[i].light.brightness)
    .map(i => opacities[i])
  expect 0.1 < faintest_first[0] < 0.5 and faintest_first.last() == 1.0
  for i in 1..rays.size { expect faintest_first[i - 1] <= faintest_first[i] }
}

fn attribute_of(tag: Str, name: Str) -> Text {
  rest = tag.cut_text(" {name}=\"").1 else panic("the tag has no such attribute")
  rest.cut('"').0
}
