import ./geometry { Polygon, Vector }
import ./helpers { block, box, is_at }
import ./stone { Part }

const head_on = Aim { spot: 25, tilt: 0 }

fn brightest_exit(flash: Flash, color: Color) -> Ray {
  exits = flash.beam(color).rays.filter(ray => ray.light.exit_facet is not none)
  exits.max_by(ray => ray.light.brightness) else panic("no light left the stone")
}

fn colors_caught(cup: Cup) -> List<Color> {
  beams = Flash(block(:glass), [cup], head_on).beams
  beams.filter(beam => beam.rays.any(ray => ray.fate is :caught)).map(beam => beam.color)
}

test "a slab moves each color aside by its own amount, and doesn't turn it" {
  flash = Flash(block(:glass), [], Aim { spot: 10, tilt: -90 })

  // It enters at x = -58, and moves by 200 tan(asin(sin 45° / n)), where n is 1.518 or 1.722.
  expect is_at(brightest_exit(flash, :red).light.course.from, 47.28, 100.0)
  expect is_at(brightest_exit(flash, :violet).light.course.from, 32.07, 100.0)
  expect brightest_exit(flash, each(Color.all)).light.course.heading.degrees().is_near(45.0, 0.001)
}

test "light is slower in the stone, and dimmer after it" {
  exit = brightest_exit(Flash(block(:diamond), [], head_on), :green)
  expect exit.light.start == 259_994 + 200 * 2420
  expect is_at(exit.point_when(exit.light.start + 50_000), 2.0, 150.0)
  expect exit.light.brightness == 684_922  // Each of two facets passes 82.76%.
}

test "a shallow ray is reflected completely" {
  flash = Flash(block(:glass), [], Aim { spot: 45, tilt: -90 })
  expect not flash.beams.any(beam => beam.rays.any(ray => ray.light.exit_facet == 1))
  expect brightest_exit(flash, :green).light.course.heading.degrees().is_near(135.0, 0.001)
}

test "a layer bends light again" {
  stone = block(:quartz, parts: [Part { filling: :clear(:diamond), shape: box(-100, 0, 100, 100) }])

  // It moves 51.27 in the quartz, and 30.55 in the diamond.
  exit = brightest_exit(Flash(stone, [], Aim { spot: 10, tilt: -90 }), :green)
  expect is_at(exit.light.course.from, 23.82, 100.0)
}

test "carbon swallows light, and so does a corner" {
  speck = Part { filling: :carbon, shape: box(-9, -9, 9, 9) }
  point = Part { filling: :clear(:air), shape: Polygon([(2, 0), (20, 30), (-20, 30)]) }
  flash = Flash(block(:glass, parts: [each(speck, point)]), [], head_on)
  expect flash.beams.all(beam => beam.rays.all(ray => ray.light.exit_facet is none))
}

test "a cup in white light takes only its own color" (color: Color) {
  expect colors_caught(Cup { color, facet: 2, center: Vector { y: 200.0 } }) == [color]
}

test "a cup takes nothing from another facet, or from a ray that passes it or points away" {
  expect colors_caught(Cup { color: :red, facet: 1, center: Vector { y: 200.0 } }).is_empty()
  expect colors_caught(Cup { color: :red, facet: 2, center: Vector { x: 20.0, y: 200.0 } })
    .is_empty()
  expect colors_caught(Cup { color: :red, facet: 2, center: Vector { y: -200.0 } }).is_empty()
}

test "a glint off the outside of a facet hasn't left by it, so it passes over the cup" {
  cup = Cup { color: :green, facet: 0, center: Vector { x: 42.0, y: -200.0 } }
  rays = Flash(block(:diamond), [cup], Aim { spot: 10, tilt: -90 }).beam(:green).rays
  crossing =
    rays.filter(ray => ray.light.turns == 1 and cup.distance_along(ray.light.course) is not none)
  expect crossing is [glint] and glint.light.brightness > 100_000 and glint.fate is :escaped
}
