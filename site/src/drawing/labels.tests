import test_tabs { BoundingBox, BrowserTab, css, open_tab }
import ../helpers { aim_at, expect_readable_numbers, flash_and_skip, flash_stone, forget_it, solve }
import ../rules/aim { Aim, spot_count }
import ../rules/puzzles { puzzles }

with test_tabs

test "in the opening flash, neither the ring nor the rays hide a number" {
  tab = open_tab("/")
  tab.click("Skip to the end")
  ring = tab.bounding_box(css(".entry"))
  expect not tab.bounding_box(css(".facet-number", text: "3")).overlaps(ring)
  expect tab.count(css(".light ~ .facet-number")) == 3
}

test "on a phone, The Sovereign's numbers are large, and no line of its list is cut off" {
  tab = open_tab("/")
  tab.resize(390, 800)
  tab.click("The Sovereign")
  flash_and_skip(tab)
  expect tab.count(css(".facet-number")) == 9
  expect_readable_numbers(tab)
  expect tab.is_visible("72% left by facet 5, not 1")
  expect not tab.overflows_horizontally(css("html, .verdict, .verdict span"))
}

test "no ray of the opening flash, nor its haze, crosses the coaching text" {
  tab = open_tab("/")
  (width, height) = each((1280, 800), (390, 800))
  tab.resize(width, height)
  lines = boxes_on_bench(tab, ".coaching text")
  for stretch in puzzles[0].flash(puzzles[0].first_aim).beams.flat_map(beam => beam.rays) {
    for step in 0..=100 {
      along = stretch.length * F64(step) / 100.0
      point = stretch.light.course.point_at(along)
      expect lines.all(line => gap_between(line, point) > 4.0 + 0.07 * along)
    }
  }
}

test "The Prism's coaching shows only while no stone is solved" {
  tab = open_tab("/")
  expect tab.is_visible("Drag the white ring")
  solve(tab, "The Kite", 10, -35)
  tab.click("The Prism")
  expect not tab.is_visible("Drag the white ring")
  tab.click("The Kite")
  forget_it(tab)
  tab.click("The Prism")
  expect tab.is_visible("Drag the white ring")
}

// The boxes of some elements, in the bench's own units.
fn boxes_on_bench(tab: BrowserTab, selector: Str) -> List<BoundingBox> {
  bench = tab.bounding_box(css("#bench"))
  scale = 810.0 / bench.width
  tab.bounding_boxes(css("#bench {selector}")).map(box => BoundingBox {
    x: (box.x - bench.x) * scale - 405.0,
    y: (box.y - bench.y) * scale - 405.0,
    width: box.width * scale,
    height: box.height * scale,
  })
}

fn gap_between(box: BoundingBox, point: Vector) -> F64 {
  point.distance_to(Vector {
    x: point.x.clamp(box.x, box.x + box.width),
    y: point.y.clamp(box.y, box.y + box.height),
  })
}

fn middle_of(box: BoundingBox) -> Vector {
  Vector { x: box.x + box.width / 2.0, y: box.y + box.height / 2.0 }
}

test "on any screen, each number is large, by its own facet, and clear of the ring and the flaws" {
  set_time_limit(120s)
  (width, height) =
    each((320, 568), (667, 360), (390, 800), (820, 1100), (1152, 720), (1280, 672), (1920, 1080))
  tab = open_tab("/")
  tab.resize(width, height)
  for chosen in puzzles {
    tab.click(chosen.name)
    (gem, edges) = (chosen.stone, chosen.stone.outline.edges)
    expect tab.texts(css(".facet-number")) == List.filled_by(edges.size, i => "{i + 1}")
    expect_readable_numbers(tab)

    (numbers, badges) = (boxes_on_bench(tab, ".facet-number"), boxes_on_bench(tab, ".badge"))
    entries = List.filled_by(spot_count(gem), spot => Aim { spot, tilt: 0 })
    for facet, badge in badges {
      (middle, radius) = (middle_of(badge), badge.width / 2.0)
      expect middle_of(numbers[facet]).distance_to(middle) < 2.0
      expect numbers[facet].height < 2.1 * radius

      // The ring's radius is 11.
      nearest = entries.min_by(it => it.entry(gem).distance_to(middle)) else panic("no spots")
      expect nearest.facet(gem) == facet and nearest.entry(gem).distance_to(middle) > radius + 11.0
      expect badges[..facet].all(other => middle_of(other).distance_to(middle) > 2.0 * radius)
      for edge in gem.parts.flat_map(part => part.shape.edges) {
        for step in 0..50 {
          expect edge.point_at(F64(step) / 50.0).distance_to(middle) > radius
        }
      }
    }
  }
}

test "nothing is drawn over the numbers, and they hide no angle, before, in or after a flash" {
  set_time_limit(120s)
  (width, height) = each((390, 800), (1280, 800))
  tab = open_tab("/")
  tab.resize(width, height)
  for chosen in puzzles {
    tab.click(chosen.name)
    tab.click("Hint")
    aim_at(tab, chosen.answer.spot, chosen.answer.tilt + 9)
    expect_numbers_on_top(tab, chosen.stone)
    tab.click("Look back from {chosen.cups[0].color.name}")
    expect tab.count(css(".back-beam")) == 1
    expect_numbers_on_top(tab, chosen.stone)
    tab.click("Flash")
    tab.click("Follow indigo")
    for time in ["100", "500"] {
      tab.type("Time", time)
      expect_numbers_on_top(tab, chosen.stone)
    }

    badges = tab.bounding_boxes(css(".badge"))
    for angle in tab.bounding_boxes(css(".angle")) {
      expect not badges.any(badge => badge.overlaps(angle))
    }
  }
}

fn expect_numbers_on_top(tab: BrowserTab, gem: Stone) {
  expect tab.count(css("#bench > .badge + .facet-number")) == gem.outline.edges.size
  expect tab.count(css("#bench > .badge ~ :not(.badge, .facet-number)")) == 0
}

// These angles were worked out from the textbook's formulas.
test "following a color shows its angles, until the aim moves" {
  tab = open_tab("/")
  flash_and_skip(tab)
  tab.click("Follow red")
  expect tab.texts(css(".angle")) == ["29° splits"]

  aim_at(tab, 124, -40)
  expect tab.count(css(".angle")) == 0
  flash_and_skip(tab)
  tab.click("Follow violet")
  expect tab.texts(css(".angle"))[0] == "46° trapped"
}

test "the angles along a crowded path don't cover each other" {
  tab = open_tab("/")
  flash_stone(tab, "The Sovereign", 356, 66)
  tab.click("Follow indigo")
  boxes = tab.bounding_boxes(css(".angle"))
  expect boxes.size > 4
  for i, later in boxes {
    expect not boxes[..i].any(earlier => earlier.overlaps(later))
  }
}
