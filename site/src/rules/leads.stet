// Light takes the same path both ways, so shining back from a cup shows where a flash could come
// from.
import ./aim { Aim, aim_back_along, spots_per_facet }
import ./cup { Cup, needed_brightness }
import ./flash { Beam, Flash }
import ./geometry { Course }
import ./outcome { caught_in_all, is_lit }
import ./puzzle { Puzzle }
import ./ray { Ray, is_lost_fairly, is_turned_fairly }
import ./spectrum { full_brightness }
import ./stone { Stone }

// An entry spot, counted from the start of its own facet.
pub type FacetSpot = Int where 0 <= it < spots_per_facet

// A cup, and the spot on its striped facet that it's looking at.
pub data Look { cup: Cup, spot: FacetSpot }

// The head-on aim at that spot, which says where it is.
pub fn Look.place(self) -> Aim { Aim { spot: @cup.facet * spots_per_facet + @spot, tilt: 0 } }

pub fn Look.beam(self, stone: Stone) -> Beam {
  claim result.color == @cup.color
  claim every ray in result.rays {
    ray.fate is not :caught
      and is_lost_fairly(ray, stone)
      and is_turned_fairly(ray, @cup.color, stone)
  }

  heading = (@place().entry(stone) - @cup.center).unit()
  Beam.shone(@cup.color, Course { from: @cup.center, heading }, stone)
}

// `brightness` is that of the ray which suggested the aim.
pub data Lead { aim: Aim, brightness: Int }

// The leads that the rays of a cup's beam give.
pub fn leads_from(rays: [Ray], cup: Cup, puzzle: Puzzle) -> List<Lead> {
  // A lead is never false.
  claim every lead in result { would_light(lead.aim, cup, puzzle) }

  // Each is just what some ray suggests, and no suggestion that lights the cup is left out.
  claim every lead in result {
    any ray in rays {
      suggests(ray, lead.aim, puzzle.stone) and lead.brightness == ray.light.brightness
    }
  }

  claim every ray in rays {
    if ray.light.exit_facet is some(facet)
        and aim_back_along(ray.light.course, facet, puzzle.stone) is some(aim)
        and suggests(ray, aim, puzzle.stone)
        and would_light(aim, cup, puzzle) {
      any lead in result { lead.aim == aim }
    }
  }

  claim every i in 1..result.size { may_precede(result[i - 1], result[i]) }

  rays
    .filter_map(ray => lead_from(ray, cup, puzzle))
    .sorted_by(lead => (-lead.brightness, lead.aim.spot))
}

spec fn would_light(aim: Aim, cup: Cup, puzzle: Puzzle) -> Bool {
  10 * caught_in_all(Flash(puzzle.stone, puzzle.cups, aim).beam(cup.color)) >= full_brightness
}

// Only light that has been inside the stone leaves by a facet, so the glint suggests nothing.
spec fn suggests(ray: Ray, aim: Aim, stone: Stone) -> Bool {
  ray.light.exit_facet is some(facet)
    and 10 * ray.light.brightness >= full_brightness
    and aim_back_along(ray.light.course, facet, stone) == aim
}

spec fn may_precede(first: Lead, second: Lead) -> Bool {
  first.brightness > second.brightness
    or (first.brightness == second.brightness and first.aim.spot <= second.aim.spot)
}

fn lead_from(ray: Ray, cup: Cup, puzzle: Puzzle) -> Lead? {
  light = ray.light
  if light.brightness < needed_brightness { return none }
  aim = try aim_back_along(light.course, try light.exit_facet, puzzle.stone)

  // Rounding moves the flash a little off the ray's path, which can be enough to miss the cup.
  if lights(aim, cup, puzzle) { Lead { aim, brightness: light.brightness } } else { none }
}

fn lights(aim: Aim, cup: Cup, puzzle: Puzzle) -> Bool {
  claim result == would_light(aim, cup, puzzle)

  fired = puzzle.flash(aim)
  is_lit(fired, cup, fired.end())
}
