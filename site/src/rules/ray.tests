// A model of one ray, from the textbook and README.md. It works in angles where the tracer works in
// vectors, and must share none of the tracer's geometry, optics or constants.
import math { pi }
import ./aim { Aim, Tilt }
import ./geometry { Edge, Polygon }
import ./helpers { block }
import ./leads { Look }
import ./puzzle { Puzzle }
import ./puzzles { puzzles }

test "a ray is lost under 0.5% of its color and not before, however often it has turned" {
  (brightness, turns) = (each(4_999, 5_000, 1_000_000), each(0, 40, 41, 5_000))
  course = Course { from: Vector {}, heading: Vector { x: 1.0 } }
  light = Light { course, brightness, turns, material: :glass }
  expect (follow(light, :red, block(:glass), []).fate is :lost(_)) == (brightness == 4_999)
}

test "rays agree with the model all round each stone" {
  chosen = puzzles[each(0..puzzles.size)]
  for spot in 0..chosen.stone.outline.edges.size * 50 by 7 {
    check_flash(chosen, Aim { spot, tilt: spot * 13 % 341 - 170 })
  }
}

test "rays agree with the model at any aim" (number: u8, spot: u16, tilt: Tilt) {
  check_flash(puzzles[number % puzzles.size], Aim { spot, tilt })
}

test "rays agree with the model next to a corner, at the widest angles and head-on" {
  chosen = puzzles[each(0..puzzles.size)]
  check_flash(chosen, Aim { spot: each(0, 49, -1), tilt: each(-170, 0, 170) })
}

// Here a crack is at its thinnest, so this also finds one that the tracer would step over.
test "a ray that only just misses any corner is turned like any other" {
  (chosen, gap) = (puzzles[each(0..puzzles.size)], each(0.9e-4, 1.1e-4, 1e-3, 9e-3))
  for (edge, _) in edges_of(chosen.stone) {
    step = (edge.to - edge.from).unit() * gap
    for point in [edge.from + step, edge.to - step] {
      for degrees in 5..360 by 10 {
        heading = step.unit().turned(F64(degrees) + 0.3)
        course = Course { from: point - heading * 5.0, heading }
        :clear(material) = filling_along(course, 0.0, chosen.stone) else continue
        light = Light { course, brightness: full_brightness, material }
        check_ray(follow(light, :green, chosen.stone, chosen.cups), :green, chosen)
      }
    }
  }
}

test "rays agree with the model on their way to every cup" {
  chosen = puzzles[each(0..puzzles.size)]
  check_flash(chosen, chosen.answer)
}

test "a beam from any cup to any spot agrees with the model, and no cup catches it" {
  chosen = puzzles[each(0..puzzles.size)]
  for cup in chosen.cups {
    for spot in 0..50 {
      rays = Look { cup, spot }.beam(chosen.stone).rays
      edge = chosen.stone.outline.edges[cup.facet]
      point = edge.from + (edge.to - edge.from) * (F64(2 * spot + 1) / 100.0)
      expect rays[0].light.course.from == cup.center and rays[0].light.brightness == 1_000_000
      expect rays[0].end_point().distance_to(point) < 1e-6
      for stretch in rays { check_ray(stretch, cup.color, Puzzle { ..chosen, cups: [] }) }
    }
  }
}

fn check_flash(chosen: Puzzle, aimed: Aim) {
  for beam in chosen.flash(aimed).beams {
    for stretch in beam.rays { check_ray(stretch, beam.color, chosen) }
  }
}

fn check_ray(stretch: Ray, color: Color, chosen: Puzzle) {
  light = stretch.light
  expect F64(stretch.ticks).is_near(stretch.length * 1000.0 * index_of(light.material, color), 0.51)
  if light.brightness < 5_000 and light.exit_facet is none {
    expect stretch.fate is :lost(:faint) and stretch.length == 0.0
    return
  }

  ahead = crossings(light.course, chosen.stone)
  first = ahead.first() else return check_in_the_open(stretch, color, chosen.cups)
  expect light.exit_facet is none and stretch.length.is_near(first.distance, 1e-6)
  expect filling_along(light.course, first.distance / 2.0, chosen.stone) == :clear(light.material)

  // What lies beyond is what the ray would be in if it went straight on, halfway to the next edge.
  next = ahead.first_where(it => it.distance > first.distance + 1e-6)?.distance else 1000.0
  beyond = filling_along(light.course, (first.distance + next) / 2.0, chosen.stone)
  is_at_corner = edges_of(chosen.stone).any(((edge, _)) => {
    (along, aside) = seen_from(light.course, edge.from)
    (along - first.distance).hypot(aside) < 1e-4
  })

  match beyond {
    _ if is_at_corner => { expect stretch.fate is :lost(:corner) }
    :carbon => { expect stretch.fate is :lost(:carbon) }
    :clear(far) => check_split(stretch, color, first, far)
  }
}

fn check_in_the_open(stretch: Ray, color: Color, cups: [Cup]) {
  expect stretch.light.material == :air
  end = stretch.end_point()
  catcher = cups.first_where(cup => {
    (along, aside) = seen_from(stretch.light.course, cup.center)
    cup.color == color
      and stretch.light.exit_facet == cup.facet
      and along > 0.0
      and aside.abs() <= 17.0
  })

  if catcher is some(cup) {
    expect stretch.fate is :caught
      and (end.x - cup.center.x).hypot(end.y - cup.center.y).is_near(17.0, 1e-6)
    expect stretch.length <= seen_from(stretch.light.course, cup.center).0
  } else {
    expect stretch.fate is :escaped
      and stretch.length > 0.0
      and end.x.hypot(end.y).is_near(360.0, 1e-6)
  }
}

fn check_split(stretch: Ray, color: Color, crossing: Crossing, far: Material) {
  :met(meeting, _, facet) = stretch.fate else panic("it should have met an edge")
  expect meeting.to == far and facet == crossing.facet

  // The tracer rounds the sine to millionths. Close to the critical angle that makes a difference,
  // so the model goes on from the rounded sine.
  heading = angle_of(stretch.light.course.heading)
  incidence = (heading - crossing.edge_angle - pi / 2.0).tan().atan()
  sine = F64(meeting.sine) / 1e6
  expect sine.is_near(incidence.sin().abs(), 0.51e-6)

  parts = stretch.offspring()
  expect is_heading(parts[0], 2.0 * crossing.edge_angle - heading)
  (near_index, far_index) = (index_of(stretch.light.material, color), index_of(far, color))
  far_sine = sine * near_index / far_index
  expect parts.size == (if far_sine < 1.0 - 1e-12 { 2 } else { 1 })
  passed = parts.get(1) else return
  expect is_heading(passed, heading - incidence + far_sine.asin() * incidence.sign())

  // The share is kept to four places, and the light to whole units.
  whole = F64(stretch.light.brightness)
  share = fresnel(sine.asin(), far_sine.asin(), near_index / far_index)
  expect F64(parts[0].brightness).is_near(whole * share, whole * 0.0001 + 1.0)
}

fn fresnel(near: F64, far: F64, ratio: F64) -> F64 {
  if near == 0.0 { return ((ratio - 1.0) / (ratio + 1.0)).pow(2.0) }
  by_sines = (near - far).sin() / (near + far).sin()
  by_tangents = (near - far).tan() / (near + far).tan()
  (by_sines * by_sines + by_tangents * by_tangents) / 2.0
}

table red_and_violet_indexes(material: Material) -> (F64, F64) {
  :air        => (1.0, 1.0)
  :quartz     => (1.460, 1.640)
  :glass      => (1.518, 1.722)
  :tourmaline => (1.544, 1.736)
  :sapphire   => (1.656, 1.884)
  :garnet     => (1.740, 2.040)
  :zircon     => (1.806, 2.094)
  :diamond    => (2.234, 2.606)
}

fn index_of(material: Material, color: Color) -> F64 {
  (red, violet) = red_and_violet_indexes(material)
  red + (violet - red) * F64(Int(color)) / 6.0
}

data Crossing { distance: F64, edge_angle: F64, facet: Int? }

// The edges that a course would cross if it went straight on, nearest first. In a tie, the
// outline's comes first.
fn crossings(course: Course, gem: Stone) -> List<Crossing> {
  var found = List<Crossing>()
  for (edge, facet) in edges_of(gem) {
    (from_along, from_aside) = seen_from(course, edge.from)
    (to_along, to_aside) = seen_from(course, edge.to)
    if (from_aside > 0.0) == (to_aside > 0.0) { continue }
    distance = from_along + (to_along - from_along) * from_aside / (from_aside - to_aside)
    if distance > 1e-6 {
      found.push(Crossing { distance, edge_angle: angle_of(edge.to - edge.from), facet })
    }
  }

  found.sort_with((a, b) => a.distance < b.distance)
  found
}

fn edges_of(gem: Stone) -> List<(Edge, Int?)> {
  var edges = List<(Edge, Int?)>()
  for facet, edge in gem.outline.edges { edges.push((edge, facet)) }
  for part in gem.parts {
    for edge in part.shape.edges { edges.push((edge, none)) }
  }

  edges
}

fn filling_along(course: Course, distance: F64, gem: Stone) -> Filling {
  point = course.from + course.heading * distance
  var filling = Filling.clear(if winds_round(gem.outline, point) { gem.material } else { :air })
  for part in gem.parts {
    if winds_round(part.shape, point) { filling = part.filling }
  }

  filling
}

// Seen from inside a polygon, its edges add up to a whole turn. From outside, they add up to none.
fn winds_round(shape: Polygon, point: Vector) -> Bool {
  shape.edges.sum(edge => wrapped(angle_of(edge.to - point) - angle_of(edge.from - point))).abs()
    > pi
}

// How far a point is along a course, and how far to its side.
fn seen_from(course: Course, point: Vector) -> (F64, F64) {
  gap = point - course.from
  (distance, bearing) = (gap.x.hypot(gap.y), angle_of(gap) - angle_of(course.heading))
  (distance * bearing.cos(), distance * bearing.sin())
}

fn is_heading(light: Light, angle: F64) -> Bool {
  wrapped(angle_of(light.course.heading) - angle).abs() < 1e-5
}

fn angle_of(direction: Vector) -> F64 { direction.y.atan2(direction.x) }
fn wrapped(angle: F64) -> F64 { angle.sin().atan2(angle.cos()) }
