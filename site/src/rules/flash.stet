// The whole life of one flash: every ray of each of its seven colors.
import ./aim { Aim }
import ./cup { Cup }
import ./geometry { Course }
import ./ray { Light, Ray, comes_from, follow, is_caught_fairly, is_lost_fairly, is_turned_fairly }
import ./spectrum { Color, full_brightness }
import ./stone { Stone }

// No flash comes near this. It's here so that a new stone that holds light for ever fails the test
// of every aim, and doesn't hang it.
const most_turns = 10_000

pub type Beam { pub readonly key color: Color, pub readonly rays: List<Ray> }
  // At every moment, all of a color's light adds up to just what left the lamp.
  claim every time: Int {
    if time >= 0 { @rays.sum(ray => held_by(ray, time)) == full_brightness }
  }

pub type Flash { pub readonly beams: List<Beam> }
  claim @beams.size == 7
  claim every i in 0..7 { Int(@beams[i].color) == i }

// A ray that meets a facet hands its light on there. Any other keeps it, wherever it ended up.
pub spec fn held_by(ray: Ray, time: Int) -> Int {
  has_handed_on = ray.fate is :met(_, _, _) and time >= ray.light.start + ray.ticks
  if has_handed_on { 0 } else { set_off_by(ray.light, time) }
}

spec fn set_off_by(light: Light, time: Int) -> Int {
  if time >= light.start { light.brightness } else { 0 }
}

spec fn ends_fairly(ray: Ray, color: Color, stone: Stone, cups: [Cup]) -> Bool {
  is_caught_fairly(ray, color, cups)
    and is_lost_fairly(ray, stone)
    and is_turned_fairly(ray, color, stone)
}

// The first ray is all of the lamp's light, and every other comes from an earlier one.
spec fn is_unbroken(rays: [Ray], course: Course) -> Bool {
  every i, ray in rays { has_source(ray.light, rays[..i], course) }
}

spec fn has_source(light: Light, earlier: [Ray], course: Course) -> Bool {
  if earlier.is_empty() {
    identical(light, Light {
      course,
      brightness: full_brightness,
      material: :air,
      start: 0,
      turns: 0,
      exit_facet: none,
    })
  } else {
    any ray in earlier { comes_from(light, ray) }
  }
}

pub fn Flash.new(stone: Stone, cups: [Cup], aim: Aim) -> Flash {
  claim every beam in result.beams { is_unbroken(beam.rays, aim.course(stone)) }
  claim every beam in result.beams {
    every ray in beam.rays { ends_fairly(ray, beam.color, stone, cups) }
  }

  course = aim.course(stone)
  Flash { beams: Color.all.map(color => trace_beam(color, course, stone, cups)) }
}

// Shines one color along any course. There are no cups in its way, so none catches it.
pub fn Beam.shone(color: Color, course: Course, stone: Stone) -> Beam {
  claim result.color == color
  claim is_unbroken(result.rays, course)
  claim every ray in result.rays {
    ray.fate is not :caught and is_lost_fairly(ray, stone) and is_turned_fairly(ray, color, stone)
  }

  trace_beam(color, course, stone, [])
}

fn trace_beam(color: Color, course: Course, stone: Stone, cups: [Cup]) -> Beam {
  claim result.color == color
  claim is_unbroken(result.rays, course)
  claim every ray in result.rays { ends_fairly(ray, color, stone, cups) }

  var rays = List<Ray>()
  var waiting: List<Light> = [Light { course, brightness: full_brightness }]
  while waiting.pop() is some(light) {
    invariant every next in waiting { has_source(next, rays, course) }
    invariant every time: Int {
      if time >= 0 {
        rays.sum(ray => held_by(ray, time)) + waiting.sum(next => set_off_by(next, time))
          == full_brightness
      }
    }

    if light.turns > most_turns { panic("the stone never lets this light go") }
    ray = follow(light, color, stone, cups)
    waiting.append(ray.offspring())
    rays.push(ray)
  }

  Beam { color, rays }
}

pub fn Flash.beam(self, color: Color) -> read Beam {
  claim result.color == color

  @beams[Int(color)]
}

// The time when the last of the light has stopped.
pub fn Flash.end(self) -> Int {
  claim every beam in @beams {
    every ray in beam.rays { ray.light.start + ray.ticks <= result }
  }

  // It's no later than that, or the list would wait for light that had already stopped.
  claim any beam in @beams {
    any ray in beam.rays { ray.light.start + ray.ticks == result }
  }

  @beams.flat_map(beam => beam.rays.map(ray => ray.end())).max() else 0
}
