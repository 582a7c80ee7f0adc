import ./aim { Tilt, max_tilt, spot_count }
import ./cup { cup_radius }
import ./geometry { rail_radius }
import ./outcome { is_lit, tally }
import ./ray { Ray }
import ./spectrum { Color }

test "every stone can be solved, and none starts solved" {
  chosen = puzzles[each(0..puzzles.size)]
  expect chosen.is_solved_by(chosen.answer) and not chosen.is_solved_by(chosen.first_aim)
}

test "one dark cup leaves a stone unsolved, whichever it is" {
  (spot, tilt, dark) = each(
    (272, 51, Color.red),
    (73, 86, Color.yellow),
    (79, 96, Color.green),
    (79, 92, Color.blue),
    (70, 89, Color.violet),
  )
  fired = heart.flash(Aim { spot, tilt })
  expect heart.cups.all(cup => is_lit(fired, cup, fired.end()) == (cup.color != dark))
  expect not heart.is_solved_by(Aim { spot, tilt })
}

test "no answer has to be hit exactly" {
  chosen = puzzles[each(0..puzzles.size)]
  nearby = [(1, 0), (-1, 0), (0, 1), (0, -1)].map(
    ((spots, tilt)) => chosen.answer.nudged(chosen.stone, spots: spots, tilt: tilt)
  )
  expect nearby.any(near => chosen.is_solved_by(near))
}

test "outlines are convex and clockwise, so light that has left can't come back" {
  edges = puzzles[each(0..puzzles.size)].stone.outline.edges
  for edge in edges {
    expect edges.all(other => edge.normal().dot(other.from - edge.from) < 1e-9)
  }
}

test "a stone's cups differ in color, and don't overlap" {
  cups = puzzles[each(0..puzzles.size)].cups
  for i, later in cups {
    for earlier in cups[..i] {
      expect earlier.color != later.color
      expect earlier.center.distance_to(later.center) > 2.0 * cup_radius
    }
  }
}

test "each cup is on the bench, and in front of its facet" {
  chosen = puzzles[each(0..puzzles.size)]
  for cup in chosen.cups {
    edge = chosen.stone.outline.edges[cup.facet]
    expect edge.normal().dot(cup.center - edge.from) > cup_radius
    expect cup.center.length() + cup_radius < rail_radius
  }
}

test "no layer or flaw sticks out of its stone" {
  gem = puzzles[each(0..puzzles.size)].stone
  corners = gem.parts.flat_map(part => part.shape.edges.map(edge => edge.from))
  for edge in gem.outline.edges {
    expect corners.all(corner => edge.normal().dot(corner - edge.from) < 1e-9)
  }
}

test "the last stone's cups get what a tracer that works in angles says they should" {
  fired = sovereign.flash(sovereign.answer)
  for i, expected in [695_100, 654_900, 593_900, 431_300, 506_700, 503_900, 441_100] {
    expect (tally(fired.beams[i], fired.end()).caught - expected).abs() < 300
  }
}

test "every ray keeps to its material, and turns as Snell's law says" (
  spot: u16,
  tilt: Tilt,
  number: u8,
) {
  chosen = puzzles[number % puzzles.size]
  for beam in chosen.flash(Aim { spot, tilt }).beams {
    for stretch in beam.rays { check_ray(stretch, beam.color, chosen.stone) }
  }
}

fn check_ray(stretch: Ray, color: Color, gem: Stone) {
  light = stretch.light
  if stretch.length > 0.001 {
    expect gem.filling_at(light.course.point_at(stretch.length / 2.0)) == :clear(light.material)
  }

  :met(meeting, normal, _) = stretch.fate else return
  expect meeting.color == color and meeting.from == light.material
  before = light.course.heading.cross(normal) * F64(light.material.index(color))
  for i, next in stretch.offspring() {
    after = next.course.heading.cross(normal) * F64(next.material.index(color))
    expect after.is_near(before, 0.01)
    expect (next.course.heading.dot(normal) < 0.0) == (i == 0)
  }
}

test "bright light that's trapped for a long time still finds its way out" {
  rays = sovereign.flash(Aim { spot: 356, tilt: 63 }).beams.flat_map(beam => beam.rays)
  expect rays.any(
    it => it.fate is :escaped and it.light.turns > 16 and it.light.brightness > 300_000
  )
}

test "light that gets out after more than 40 turns still lights its cup" {
  fired = brilliant.flash(Aim { spot: 13, tilt: 79 })
  expect is_lit(fired, brilliant.cups[2], fired.end())
}

test "a flash that passes very close to a corner still solves its stone" {
  expect shard.is_solved_by(Aim { spot: 236, tilt: -126 })
}

// For each stone, this sums up which cups every aim lights. Players' pictures depend on that.
const lit_checksums = [
  565_261_195, 649_132_714, 88_460_526, 524_073_309, 224_680_336, 276_977_990, 115_422_790,
  291_209_644, 446_815_104,
]

test "at every aim, the flash ends, no bright ray just vanishes, and the same cups light as ever" {
  set_time_limit(10m)
  number = each(0..puzzles.size)
  chosen = puzzles[number]
  var checksum = 0
  for spot in 0..spot_count(chosen.stone) {
    for tilt in -max_tilt..=max_tilt {
      fired = chosen.flash(Aim { spot, tilt })
      for beam in fired.beams {
        expect beam.rays.all(it => it.length > 0.0 or it.light.brightness < 5_000)

        // The list says that light which gets away by no facet never went in, and that other light
        // which did leave wasn't lost as well.
        for it in beam.rays {
          is_glint = it.light.turns == 1 and it.light.material == :air
          expect (it.fate is :escaped and it.light.exit_facet is none) == is_glint
          if it.light.exit_facet is not none { expect it.fate is :caught | :escaped }
        }
      }

      end = fired.end()
      for cup in chosen.cups {
        checksum = (checksum * 31 + (if is_lit(fired, cup, end) { 2 } else { 1 })) % 1_000_000_007
      }
    }
  }

  expect checksum == lit_checksums[number]
}

// The angle between red and violet as they leave The Prism.
fn fan_width(aimed: Aim) -> F64 {
  headings = [Color.red, Color.violet].map(color => {
    exits = prism.flash(aimed).beam(color).rays.filter(it => it.light.exit_facet == 0)
    brightest = exits.max_by(it => it.light.brightness) else panic("none of it left")
    brightest.light.course.heading.degrees()
  })

  headings[1] - headings[0]
}

test "the first lesson leads from the first aim to the nearest win" {
  start = prism.first_aim
  wins = List
    .filled_by(2 * max_tilt + 1, i => Aim { ..start, tilt: i - max_tilt })
    .filter(it => prism.is_solved_by(it))
  won = wins.min_by(it => (it.tilt - start.tilt).abs()) else panic("leaning doesn't solve it")
  (lamp_before, lamp_after) = (start.course(prism.stone).from, won.course(prism.stone).from)
  for words in [
    if fan_width(won) < fan_width(start) { "too wide" } else { "too narrow" },
    if won.tilt.abs() > start.tilt.abs() { "further over" } else { "more upright" },
    if lamp_after.y > lamp_before.y { "lamp down" } else { "lamp up" },
    if won.tilt < start.tilt { "Angle left" } else { "Angle right" },
  ] {
    expect prism.lesson.contains(words)
  }

  expect fan_width(start).is_near(20.6, 0.05)
  expect fan_width(Aim { spot: 124, tilt: -104 }).is_near(18.6, 0.05)
}

test "where a lesson says that light is let through or turned back, the answer's flash agrees" {
  (chosen, words, color, is_let_through) = each(
    (shard, "Bank the flash off one", Color.green, false),
    (kite, "orange just slips out", Color.orange, true),
    (kite, "indigo is turned back", Color.indigo, false),
    (brilliant, "comes back up", Color.green, false),
    (feather, "let the warm colors across", Color.red, true),
    (feather, "reflect the cool ones", Color.indigo, false),
    (heart, "gets into it easily", Color.green, true),
  )
  rays = chosen.flash(chosen.answer).beam(color).rays
  inside = rays.first_where(it => it.light.turns == 1 and it.light.material != :air)
  expect chosen.lesson.contains(words)
  expect inside?.fate is some(:met(meeting, _, _)) and meeting.can_escape() == is_let_through
}
