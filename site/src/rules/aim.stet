// Where a flash enters a stone, and at what angle. Both go in steps, so an aim can be repeated.
import json { Json }
import ./geometry { Course, Vector }
import ./stone { Stone }

pub const spots_per_facet = 50
pub const max_tilt = 170

// A tilt is in half degrees, clockwise from head-on.
pub type Tilt = Int where -max_tilt <= it <= max_tilt

// Spots are counted clockwise round the outline, and carry on round it past the last.
pub data Aim { spot: Int, tilt: Tilt }
pub Aim is Json

pub fn spot_count(stone: Stone) -> Int { stone.outline.edges.size * spots_per_facet }

pub fn Aim.degrees(self) -> F64 { F64(@tilt) / 2.0 }

pub fn Aim.facet(self, stone: Stone) -> Int { @spot.floor_mod(spot_count(stone)) / spots_per_facet }

// Each spot is in the middle of its stretch of the facet, so none is on a corner.
pub fn Aim.share_along_facet(self) -> F64 {
  (F64(@spot.floor_mod(spots_per_facet)) + 0.5) / F64(spots_per_facet)
}

pub fn Aim.entry(self, stone: Stone) -> Vector {
  stone.outline.edges[@facet(stone)].point_at(@share_along_facet())
}

// The flash's course, from the lamp on the rail toward the entry point.
pub fn Aim.course(self, stone: Stone) -> Course {
  backward = Course { from: @entry(stone), heading: @normal(stone).turned(@degrees()) }
  Course { from: backward.point_at(backward.distance_to_rail()), heading: backward.heading * -1.0 }
}

pub fn Aim.normal(self, stone: Stone) -> Vector { stone.outline.edges[@facet(stone)].normal() }

pub fn Aim.nudged(self, stone: Stone, spots: Int = 0, tilt: Int = 0) -> Aim {
  Aim {
    spot: (@spot + spots).floor_mod(spot_count(stone)),
    tilt: (@tilt + tilt).clamp(-max_tilt, max_tilt),
  }
}

// Moves the entry to the spot that's nearest to a point, and keeps the angle.
pub fn Aim.entering_near(self, stone: Stone, point: Vector) -> Aim {
  choices = List.filled_by(spot_count(stone), spot => Aim { spot, tilt: @tilt })
  choices.min_by(aim => aim.entry(stone).distance_to(point)) else self
}

// Swings the flash so that it comes from a point. If that's behind the facet, the entry moves to
// the facet that best faces it, so the lamp can be led all the way round.
pub fn Aim.shining_from(self, stone: Stone, point: Vector) -> Aim {
  start = if @degrees_to(stone, point).abs() <= 90.0 { self } else { facing(stone, point) }
  tilt = (start.degrees_to(stone, point) * 2.0).round().to_int_clamped(-max_tilt, max_tilt)
  Aim { spot: start.spot, tilt }
}

// The nearest aim to coming in along a course that leaves by a facet, unless no tilt is that wide.
pub fn aim_back_along(leaving: Course, facet: Int, stone: Stone) -> Aim? {
  // Beside a corner, a spot on the next facet may be nearer, but a flash there bends another way.
  claim if result is some(aim) { aim.spot.floor_div(spots_per_facet) == facet }

  choices = List.filled_by(spots_per_facet, i => Aim { spot: facet * spots_per_facet + i, tilt: 0 })
  head_on = try choices.min_by(aim => aim.entry(stone).distance_to(leaving.from))
  degrees = head_on.degrees_to(stone, head_on.entry(stone) + leaving.heading)
  Aim { spot: head_on.spot, tilt: try Tilt.of(try (degrees * 2.0).round().to_int()) }
}

fn facing(stone: Stone, point: Vector) -> Aim {
  middles = List.filled_by(stone.outline.edges.size, facet => {
    Aim { spot: facet * spots_per_facet + spots_per_facet / 2, tilt: 0 }
  })

  middles.min_by(aim => aim.degrees_to(stone, point).abs()) else panic("the stone has no facets")
}

fn Aim.degrees_to(self, stone: Stone, point: Vector) -> F64 {
  (normal, toward) = (@normal(stone), point - @entry(stone))
  normal.cross(toward).atan2(normal.dot(toward)).to_degrees()
}
