// The figures for The Prism were worked out from the textbook's formulas.
import test_tabs { css, open_tab }
import ./helpers { aim_at, flash_and_skip, flash_at, flash_stone }
import ./rules/aim { Aim, spot_count }
import ./rules/ray { Ray }
import ./rules/puzzles { puzzles }
import ./rules/stone { Stone }

with test_tabs

test "the report says what each cup got, and by how much a color missed" {
  tab = open_tab("/")
  news = css(".verdict span")
  expect tab.texts(news) == ["must leave by facet 1", "must leave by facet 1"]
  flash_and_skip(tab)
  expect tab.texts(news) == ["lit, with 89% of its light", "right facet, but 5.1° wide"]
  expect tab.is_visible("1 of 2 cups lit")

  aim_at(tab, 124, -40)
  expect tab.is_visible("Your last flash") and tab.is_visible("right facet, but 5.1° wide")
  flash_and_skip(tab)
  expect tab.texts(news) == ["too shallow to escape facet 1", "too shallow to escape facet 1"]
}

// Flashes a stone, and reads what the list says of one cup.
fn news_after(name: Str, spot: Int, tilt: Int, cup: Str) -> Text {
  tab = open_tab("/")
  flash_stone(tab, name, spot, tilt)
  row = tab.texts(css(".verdict b")).find_where(it => it == cup) else panic("there's no such cup")
  tab.texts(css(".verdict span"))[row]
}

test "faint rays that leave by the right facet are added up" {
  // Four rays leave, with 7.0%, 8.1%, 0.9% and 7.5%.
  expect news_after("The Feather", 113, 18, "Indigo") == "23% left by facet 5, but scattered"
}

test "a color isn't said to be trapped if a tenth of it got out" {
  expect news_after("The Kite", 0, -6, "Indigo") == "10% left by facet 2, but scattered"
}

test "the faintest rays count toward what left by a facet" {
  // It's only a tenth with the rays that have under 0.5% each once they're out.
  expect news_after("The Kite", 100, -24, "Indigo") == "10% left by facet 2, but scattered"
}

test "a ray that leaves late is still said to have gone wide" {
  // 14% gets out on its 41st turn.
  expect news_after("The Feather", 189, -156, "Indigo") == "right facet, but 7.7° wide"
}

test "the list says why a glint from the striped facet crossed its cup and didn't light it" {
  // The glint has 26% of the violet.
  expect news_after("The Prism", 0, -147, "Violet") == "only glanced off the outside"
}

test "a ray that misses by a hair is said to be 0.1° wide, and never 0.0°" {
  // Red misses by less than 0.05°.
  expect news_after("The Prism", 108, -130, "Red") == "right facet, but 0.1° wide"
  expect news_after("The Prism", 108, -130, "Violet") == "lit, with 76% of its light"
}

test "the other ways to miss each have their own words" {
  // This is 9.54%, which mustn't be rounded up to enough.
  expect news_after("The Peppered Pear", 12, 43, "Violet") == "too faint: 9%, and needs 10%"
  expect news_after("The Kite", 0, -1, "Indigo") == "too faint: <1%, and needs 10%"
  expect news_after("The Shard", 194, 112, "Red") == "came from the wrong facet"
  expect news_after("The Brilliant", 0, -170, "Red") == "62% glanced off, and never went in"
}

test "a color that never came near its cup is followed to where most of it went" {
  (name, spot, tilt, cup, news) = each(
    ("The Peppered Pear", 280, 20, "Orange", "82% left by facet 3, not 4"),
    ("The Peppered Pear", 280, 20, "Blue", "88% swallowed by carbon"),
    ("The Peppered Pear", 280, 20, "Violet", "87% swallowed by carbon"),
    ("The Doublet", 188, -54, "Violet", "92% lost at a corner"),
    ("The Feather", 379, 162, "Red", "41% glanced off, and never went in"),
    ("The Sovereign", 425, 0, "Blue", "72% left by facet 5, not 1"),
    ("The Sovereign", 425, 0, "Red", "right facet, but 36.6° wide"),
  )
  expect news_after(name, spot, tilt, cup) == news
}

// A model of the list's last reason. It goes by where each ray ends, and not by why the tracer says
// that it did.
fn largest_share_line(rays: [Ray], stone: Stone, own_facet: Int) -> Text {
  var lines = List<(Int, Text)>()
  for facet in 0..stone.outline.edges.size {
    if facet == own_facet { continue }
    left = light_of(rays, it => it.light.exit_facet == facet)
    lines.push((left, "left by facet {facet + 1}, not {own_facet + 1}"))
  }

  edges = stone.outline.edges + stone.parts.flat_map(part => part.shape.edges)
  carbon = stone.parts.filter(part => part.filling is :carbon).map(part => part.shape)
  ended = rays.filter(it => it.length > 0.0 and it.offspring().is_empty())
  cornered = ended.filter(it => edges.any(edge => edge.from.distance_to(it.end_point()) < 1e-4))
  swallowed = light_of(ended, it => {
    beyond = it.light.course.point_at(it.length + 1e-5)
    not cornered.has(it) and carbon.any(shape => shape.contains(beyond))
  })

  glint = light_of(rays, it => it.light.turns == 1 and it.light.material == :air)
  lines.push((swallowed, "swallowed by carbon"))
  lines.push((light_of(cornered, _ => true), "lost at a corner"))
  lines.push((glint, "glanced off, and never went in"))
  (most, words) = lines.sorted_by(line => -line.0)[0]
  "{most / 10_000}% {words}"
}

fn light_of(rays: [Ray], is_counted: fn(Ray) -> Bool) -> Int {
  rays.sum(it => if is_counted(it) { it.light.brightness } else { 0 })
}

test "all round each stone, a cup with no nearer miss is told its color's largest share" {
  set_time_limit(120s)
  nearer = ["lit,", "right facet", "came from", "too faint", "scattered", "only glanced", "shallow"]
  chosen = puzzles[each(0..puzzles.size)]
  tab = open_tab("/")
  tab.click("Sound on")
  tab.click(chosen.name)
  var checked = 0
  for spot in 0..spot_count(chosen.stone) by 13 {
    tilt = spot * 37 % 341 - 170
    fired = chosen.flash(Aim { spot, tilt })
    flash_at(tab, spot, tilt)
    for i, news in tab.texts(css(".verdict span")) {
      if nearer.any(words => news.contains(words)) { continue }
      cup = chosen.cups[i]
      expect news == largest_share_line(fired.beam(cup.color).rays, chosen.stone, cup.facet)
      checked += 1
    }
  }

  expect checked > 0
}

test "the report doesn't give away a flash that's still going" {
  tab = open_tab("/")
  tab.click("Flash")
  expect tab.texts(css(".verdict span")) == ["must leave by facet 1", "must leave by facet 1"]
  expect tab.is_visible("0 of 2 cups lit")
}
