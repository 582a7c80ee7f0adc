import ./aim { Aim, Tilt }
import ./geometry { Course, Vector }
import ./helpers { block }
import ./puzzles { puzzles }

const head_on = Aim { spot: 25, tilt: 0 }

fn verdict_for(aim: Aim, facet: Int, x: F64, y: F64) -> Verdict {
  cup = Cup { color: :green, facet, center: Vector { x, y } }
  verdict(Flash(block(:glass), [cup], aim), cup)
}

test "the tally follows the light" {
  cup = Cup { color: :green, facet: 2, center: Vector { x: 2.0, y: 200.0 } }
  flash = Flash(block(:diamond), [cup], head_on)
  expect tally(flash.beam(:green), 0) == Tally { moving: 1_000_000 }

  // It crosses 260 of air, 200 of diamond, and then 83 of air.
  arrival = 259_994 + 484_000 + 83_000
  expect not is_lit(flash, cup, arrival - 1) and is_lit(flash, cup, arrival)
  expect tally(flash.beam(:green), arrival)
    == Tally { moving: 142_678, caught: 684_922, escaped: 172_400 }
  expect tally(flash.beam(:green), flash.end()).moving == 0
}

test "each way to miss has its own verdict" {
  expect verdict_for(head_on, 2, 0.0, 200.0) == :lit
  expect verdict_for(head_on, 1, 0.0, 200.0) == :wrong_facet
  expect verdict_for(head_on, 1, 200.0, 0.0) is :astray(:facet(2), left) and left / 10_000 == 89
  expect verdict_for(Aim { spot: 45, tilt: -90 }, 1, 200.0, 0.0) == :trapped

  // Only 5% comes back out of the top.
  expect verdict_for(head_on, 0, 0.0, -200.0) == :faint

  // Its center is 45° away, and its rim is 6.9° nearer.
  expect verdict_for(head_on, 2, 102.0, 200.0) is :wide(degrees) and degrees.is_near(38.1, 0.01)
}

test "a miss is as wide as the least turn that would bring a bright ray to the cup" (
  number: u8,
  spot: u16,
  tilt: Tilt,
) {
  chosen = puzzles[number % puzzles.size]
  fired = chosen.flash(Aim { spot, tilt })
  for cup in chosen.cups {
    :wide(degrees) = verdict(fired, cup) else continue
    expect degrees > 0.0
    expect would_reach(fired, cup, degrees + 1e-6)
    for step in 0..=40 {
      expect not would_reach(fired, cup, (degrees - 1e-6) * F64(step) / 40.0)
    }
  }
}

fn would_reach(fired: Flash, cup: Cup, degrees: F64) -> Bool {
  for stretch in fired.beam(cup.color).rays {
    light = stretch.light
    if light.exit_facet != cup.facet or light.brightness < 100_000 or stretch.fate is :lost(_) {
      continue
    }

    for turn in [degrees, -degrees] {
      turned = Course { ..light.course, heading: light.course.heading.turned(turn) }
      if cup.distance_along(turned) is not none { return true }
    }
  }

  false
}
