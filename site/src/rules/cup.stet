// A cup stands on the bench, and waits for one color to leave by one facet.
import ./geometry { Course, Vector }
import ./spectrum { Color, full_brightness }

pub const cup_radius = 17.0

// Stray glints go everywhere, so it takes a tenth of a color's light to light its cup.
pub const needed_brightness = full_brightness / 10

pub data Cup { key color: Color, facet: Int, center: Vector }

pub fn Cup.distance_along(self, course: Course) -> F64? {
  (enters, _) = try course.distances_to_circle(@center, cup_radius)
  if enters > 0.0 { enters } else { none }
}
