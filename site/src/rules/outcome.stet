// What a flash has done so far, and why it missed a cup.
import ./cup { Cup, needed_brightness, cup_radius }
import ./flash { Beam, Flash, held_by }
import ./ray { Ray }
import ./sinks { Sink, is_largest, largest_sink }
import ./spectrum { full_brightness }

// Where one color's light is at one moment.
pub data Tally { moving: Int = 0, caught: Int = 0, escaped: Int = 0, lost: Int = 0 }

pub fn tally(beam: Beam, time: Int) -> Tally {
  claim if time >= 0 {
    result.moving + result.caught + result.escaped + result.lost == full_brightness
  }

  claim result.moving >= 0 and result.caught >= 0 and result.escaped >= 0 and result.lost >= 0
  claim result.caught == beam.rays.sum(ray => caught_by(ray, time))
  claim result.escaped
    == beam.rays.sum(ray => if ray.fate is :escaped { carried_by(ray, time) } else { 0 })
  claim result.lost
    == beam.rays.sum(ray => if ray.fate is :lost(_) { carried_by(ray, time) } else { 0 })

  var sums = Tally {}
  for at, ray in beam.rays {
    invariant sums.moving + sums.caught + sums.escaped + sums.lost
      == beam.rays[..at].sum(done => held_by(done, time))

    if time < ray.light.start { continue }
    brightness = ray.light.brightness
    match ray.fate {
      _ if time < ray.end() => sums.moving += brightness
      :caught => sums.caught += brightness
      :escaped => sums.escaped += brightness
      :lost(_) => sums.lost += brightness
      :met(_, _, _) => continue
    }
  }

  sums
}

// A tally as it's shown, in tenths of a percent.
pub data Shares { moving: Int = 0, caught: Int = 0, escaped: Int = 0, lost: Int = 0 }

pub fn shares(beam: Beam, time: Int) -> Shares {
  require time >= 0
  spec exact = tally(beam, time)
  claim is_rounded(result.moving, exact.moving) and is_rounded(result.caught, exact.caught)
  claim is_rounded(result.escaped, exact.escaped) and is_rounded(result.lost, exact.lost)

  // Rounding neither makes light nor loses it, and shows 10% in a cup only if that lights it.
  claim result.moving + result.caught + result.escaped + result.lost == 1000
  claim (result.caught >= 100) == is_enough(exact.caught)

  // Each running total is rounded down, starting with the cup's, and the figures are the steps.
  sums = tally(beam, time)
  caught = share(sums.caught)
  with_lost = share(sums.caught + sums.lost)
  stopped = share(sums.caught + sums.lost + sums.escaped)
  Shares { moving: 1000 - stopped, caught, escaped: stopped - with_lost, lost: with_lost - caught }
}

fn share(brightness: Int) -> Int { brightness * 1000 / full_brightness }

spec fn is_rounded(shown: Int, brightness: Int) -> Bool {
  (shown - 1) * full_brightness < 1000 * brightness < (shown + 1) * full_brightness
}

spec fn caught_by(ray: Ray, time: Int) -> Int {
  if ray.fate is :caught { carried_by(ray, time) } else { 0 }
}

// The light that has got to a ray's end.
spec fn carried_by(ray: Ray, time: Int) -> Int {
  if time >= ray.light.start + ray.ticks { ray.light.brightness } else { 0 }
}

// All that a beam's cup catches, however long it takes.
pub spec fn caught_in_all(beam: Beam) -> Int {
  beam.rays.sum(ray => if ray.fate is :caught { ray.light.brightness } else { 0 })
}

pub fn is_lit(flash: Flash, cup: Cup, time: Int) -> Bool {
  // Only the cup's own color counts, and it takes a tenth of that.
  claim every beam in flash.beams {
    if beam.color == cup.color {
      result == (10 * beam.rays.sum(ray => caught_by(ray, time)) >= full_brightness)
    }
  }

  tally(flash.beam(cup.color), time).caught >= needed_brightness
}

pub fn lights_all(flash: Flash, cups: [Cup], time: Int) -> Bool {
  claim result == every cup in cups {
    is_enough(flash.beam(cup.color).rays.sum(ray => caught_by(ray, time)))
  }

  cups.all(cup => is_lit(flash, cup, time))
}

pub type Verdict =
  | lit
  | wide(degrees: F64)
  | wrong_facet
  | faint
  | scattered(brightness: Int)
  | glanced
  | trapped
  | astray(sink: Sink, brightness: Int)

// If a cup stays dark, this is the nearest that its color came to lighting it.
pub fn verdict(flash: Flash, cup: Cup) -> Verdict {
  claim is_true_of(result, flash.beam(cup.color), cup)

  // Nobody is told that a lit cup is dark, or that a dark one is lit.
  claim (result is :lit) == is_enough(caught_in_all(flash.beam(cup.color)))

  // Nobody is sent looking for another way out when enough light already takes the right one.
  claim if is_enough(left_in_all(flash.beam(cup.color), cup.facet)) {
    result is not (:trapped | :astray(_, _))
  }

  // Nobody watches a bright ray go from the stone right over its cup, and is told that none came.
  spec is_passed_over = any ray in flash.beam(cup.color).rays {
    is_enough(ray.light.brightness)
      and ray.fate is :escaped
      and cup.distance_along(ray.light.course) is not none
  }

  claim if is_passed_over { result is not (:trapped | :astray(_, _)) }

  if is_lit(flash, cup, flash.end()) { return :lit }

  rays = flash.beam(cup.color).rays
  bright = rays.filter(ray => ray.light.brightness >= needed_brightness)
  leaving = bright.filter(ray => ray.light.exit_facet is not none)
  misses = leaving.filter(ray => ray.light.exit_facet == cup.facet)
  if misses.map(ray => degrees_wide(ray, cup)).min() is some(degrees) { return :wide(degrees) }
  if leaving.any(ray => cup.distance_along(ray.light.course) is not none) { return :wrong_facet }
  if rays.any(ray => ray.fate is :caught) { return :faint }

  left = rays.sum(ray => if ray.light.exit_facet == cup.facet { ray.light.brightness } else { 0 })
  if left >= needed_brightness { return :scattered(left) }
  if bright.any(ray => is_glint_over(ray, cup)) { return :glanced }
  if bright.any(ray => is_trapped_at(ray, cup.facet)) { return :trapped }
  sink = largest_sink(rays, cup.facet)
  :astray(sink, sink.share(rays))
}

// What each verdict says that the light did. Each also denies the nearer misses above it.
spec fn is_true_of(said: Verdict, beam: Beam, cup: Cup) -> Bool {
  (caught, left) = (caught_in_all(beam), left_in_all(beam, cup.facet))
  has_miss = any ray in beam.rays {
    is_enough(ray.light.brightness) and has_left_by(ray, cup.facet) and ray.fate is not :caught
  }

  has_stray = any ray in beam.rays {
    is_enough(ray.light.brightness)
      and ray.light.exit_facet is some(facet)
      and facet != cup.facet
      and cup.distance_along(ray.light.course) is not none
  }

  has_glint = any ray in beam.rays {
    is_enough(ray.light.brightness)
      and ray.light.exit_facet is none
      and ray.fate is :escaped
      and cup.distance_along(ray.light.course) is not none
  }

  has_trapped = any ray in beam.rays {
    is_enough(ray.light.brightness)
      and ray.fate is :met(meeting, _, some(facet))
      and facet == cup.facet
      and not meeting.can_escape()
  }

  match said {
    :lit => is_enough(caught)
    :wide(_) => has_miss
    _ if has_miss => false
    :wrong_facet => has_stray
    _ if has_stray => false
    :faint => not is_enough(caught) and any ray in beam.rays { ray.fate is :caught }
    _ if caught > 0 => false
    :scattered(brightness) => brightness == left and is_enough(left)
    :glanced => not is_enough(left) and has_glint
    _ if has_glint => false
    :trapped => not is_enough(left) and has_trapped
    :astray(sink, brightness) => not is_enough(left)
      and not has_trapped
      and is_largest(sink, beam.rays, cup.facet)
      and brightness == sink.share(beam.rays)
  }
}

spec fn is_enough(brightness: Int) -> Bool { 10 * brightness >= full_brightness }

spec fn has_left_by(ray: Ray, facet: Int) -> Bool { ray.light.exit_facet == facet }

spec fn left_in_all(beam: Beam, facet: Int) -> Int {
  beam.rays.sum(ray => if has_left_by(ray, facet) { ray.light.brightness } else { 0 })
}

// How far the ray would have to turn to touch the cup's rim.
fn degrees_wide(ray: Ray, cup: Cup) -> F64 {
  (heading, toward) = (ray.light.course.heading, cup.center - ray.light.course.from)
  to_center = heading.cross(toward).atan2(heading.dot(toward)).abs()
  (to_center - (cup_radius / toward.length()).asin()).to_degrees()
}

fn is_glint_over(ray: Ray, cup: Cup) -> Bool {
  Sink.glint.takes(ray) and cup.distance_along(ray.light.course) is not none
}

fn is_trapped_at(ray: Ray, facet: Int) -> Bool {
  ray.fate is :met(meeting, _, met_facet) and met_facet == facet and not meeting.can_escape()
}
