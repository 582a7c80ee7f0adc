// A target is a small cup on the bench, which waits for one color to leave by one facet.
import ./geometry { Course, Vector }
import ./spectrum { Color, full_brightness }

pub const target_radius = 17.0

// Stray glints go everywhere, so it takes a tenth of a color's light to light its target.
pub const needed_brightness = full_brightness / 10

pub data Target { key color: Color, facet: Int, center: Vector }

pub fn Target.distance_along(self, course: Course) -> F64? {
  (enters, _) = try course.distances_to_circle(@center, target_radius)
  if enters > 0.0 { enters } else { none }
}
