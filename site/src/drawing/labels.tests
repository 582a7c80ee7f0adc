import test_tabs { BoundingBox, BrowserTab, css, open_tab }
import ../helpers { flash_and_skip }
import ../rules/puzzles { puzzles }

with test_tabs

test "in the opening flash, neither the ring nor the rays hide a number" {
  tab = open_tab("/")
  tab.click("Skip to the end")
  ring = tab.bounding_box(css(".entry"))
  expect not tab.bounding_box(css(".facet-number", text: "3")).overlaps(ring)
  expect tab.count(css(".light ~ .facet-number")) == 3
}

test "on a phone, The Sovereign's numbers are large, and no line of its list is cut off" {
  tab = open_tab("/")
  tab.resize(390, 800)
  tab.click("The Sovereign")
  flash_and_skip(tab)
  boxes = tab.bounding_boxes(css(".facet-number"))
  expect boxes.size == 9 and boxes.all(box => box.height >= 15.0)
  expect tab.is_visible("72% left by facet 5, not 1")
  expect not tab.overflows_horizontally(css("html, .verdict, .verdict span"))
}

test "no ray of the opening flash, nor its haze, crosses the coaching text" {
  tab = open_tab("/")
  (width, height) = each((1280, 800), (390, 800))
  tab.resize(width, height)
  lines = boxes_on_bench(tab, ".coaching text")
  for stretch in puzzles[0].flash(puzzles[0].first_aim).beams.flat_map(beam => beam.rays) {
    for step in 0..=100 {
      along = stretch.length * F64(step) / 100.0
      point = stretch.light.course.point_at(along)
      expect lines.all(line => gap_between(line, point) > 4.0 + 0.07 * along)
    }
  }
}

// The boxes of some elements, in the bench's own units.
fn boxes_on_bench(tab: BrowserTab, selector: Str) -> List<BoundingBox> {
  bench = tab.bounding_box(css("#bench"))
  scale = 810.0 / bench.width
  tab.bounding_boxes(css("#bench {selector}")).map(box => BoundingBox {
    x: (box.x - bench.x) * scale - 405.0,
    y: (box.y - bench.y) * scale - 405.0,
    width: box.width * scale,
    height: box.height * scale,
  })
}

fn gap_between(box: BoundingBox, point: Vector) -> F64 {
  point.distance_to(Vector {
    x: point.x.clamp(box.x, box.x + box.width),
    y: point.y.clamp(box.y, box.y + box.height),
  })
}
