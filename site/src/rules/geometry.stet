// Points, edges and polygons on the bench, whose middle is the origin. Y points down.

// The lamp rides on a rail round the bench, and light that gets that far is gone.
pub const rail_radius = 360.0

pub data Vector { x: F64 = 0.0, y: F64 = 0.0 }
pub Vector is vector

pub fn Vector.dot(self, other: Vector) -> F64 { @x * other.x + @y * other.y }
pub fn Vector.cross(self, other: Vector) -> F64 { @x * other.y - @y * other.x }
pub fn Vector.length(self) -> F64 { @dot(self).sqrt() }
pub fn Vector.unit(self) -> Vector { self / @length() }
pub fn Vector.distance_to(self, other: Vector) -> F64 { (other - self).length() }
pub fn Vector.degrees(self) -> F64 { @y.atan2(@x).to_degrees() }

// Positive angles turn clockwise on the screen.
pub fn Vector.turned(self, degrees: F64) -> Vector {
  (sine, cosine) = (degrees.to_radians().sin(), degrees.to_radians().cos())
  Vector { x: @x * cosine - @y * sine, y: @x * sine + @y * cosine }
}

pub data Edge { from: Vector, to: Vector }

pub fn Edge.point_at(self, share: F64) -> Vector { @from + (@to - @from) * share }

pub fn Edge.distance_to(self, point: Vector) -> F64 {
  along = @to - @from
  @point_at(((point - @from).dot(along) / along.dot(along)).clamp(0.0, 1.0)).distance_to(point)
}

// This points out of a polygon whose corners go clockwise.
pub fn Edge.normal(self) -> Vector { Vector { x: @to.y - @from.y, y: @from.x - @to.x }.unit() }

pub data Polygon { edges: List<Edge> }

pub fn Polygon.new(corners: [(Int, Int)]) -> Polygon {
  points = corners.map(((x, y)) => Vector { x: F64(x), y: F64(y) })
  count = points.size
  Polygon {
    edges: List.filled_by(count, i => Edge { from: points[i], to: points[(i + 1) % count] }),
  }
}

// A point is inside if a line from it to the right crosses an odd number of edges.
pub fn Polygon.contains(self, point: Vector) -> Bool {
  crossings = @edges.count(edge => {
    share = (point.y - edge.from.y) / (edge.to.y - edge.from.y)
    (edge.from.y > point.y) != (edge.to.y > point.y) and edge.point_at(share).x > point.x
  })

  crossings % 2 == 1
}

// A straight line that starts at a point. The heading's length is 1.
pub data Course { from: Vector, heading: Vector }

pub fn Course.point_at(self, distance: F64) -> Vector { @from + @heading * distance }

// A course doesn't meet the edge that it starts on.
pub fn Course.distance_to_edge(self, edge: Edge) -> F64? {
  (along, gap) = (edge.to - edge.from, edge.from - @from)
  slant = @heading.cross(along)
  if slant == 0.0 { return none }
  (distance, share) = (gap.cross(along) / slant, gap.cross(@heading) / slant)

  // Edges overlap a little, so that rounding can't let a course slip between two of them.
  if distance > 1e-6 and -1e-9 <= share <= 1.0 + 1e-9 { distance } else { none }
}

// How far along the whole line it enters and leaves a circle. Either may be behind its start.
pub fn Course.distances_to_circle(self, center: Vector, radius: F64) -> (F64, F64)? {
  gap = center - @from
  (ahead, aside) = (@heading.dot(gap), @heading.cross(gap))
  if aside.abs() > radius { return none }
  half_chord = (radius * radius - aside * aside).sqrt()
  (ahead - half_chord, ahead + half_chord)
}

pub fn Course.distance_to_rail(self) -> F64 {
  (_, leaves) = @distances_to_circle(Vector {}, rail_radius) else panic("it starts off the bench")
  leaves
}
