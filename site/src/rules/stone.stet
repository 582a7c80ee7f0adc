// A stone's cut, and what it's made of at each point.
import ./geometry { Course, Edge, Polygon, Vector }
import ./optics { Material }

// Carbon is black, and soaks up any light that touches it.
pub type Filling = clear(Material) | carbon

pub data Part { filling: Filling, shape: Polygon }

// The outline goes clockwise. Each part is a layer or a flaw, and lies over those before it.
pub data Stone { material: Material, outline: Polygon, parts: List<Part> = [] }

// `facet` is the edge's place in the outline, or none for an edge inside the stone.
pub data Hit { distance: F64, edge: Edge, facet: Int? }

pub fn Stone.filling_at(self, point: Vector) -> Filling {
  if not @outline.contains(point) { return :clear(:air) }
  @parts.last_where(part => part.shape.contains(point))?.filling else :clear(@material)
}

pub fn Stone.first_hit(self, course: Course) -> Hit? {
  var nearest = nearest_hit(@outline, course)
  for part in @parts {
    hit = nearest_hit(part.shape, course) else continue

    // A layer shares some edges with the outline, and those count as the outline's.
    if hit.distance + 1e-6 < (nearest?.distance else F64.infinity()) {
      nearest = Hit { ..hit, facet: none }
    }
  }

  nearest
}

fn nearest_hit(shape: Polygon, course: Course) -> Hit? {
  var nearest: Hit? = none
  for facet, edge in shape.edges {
    distance = course.distance_to_edge(edge) else continue
    if distance < (nearest?.distance else F64.infinity()) {
      nearest = Hit { distance, edge, facet }
    }
  }

  nearest
}

pub fn Stone.has_corner_at(self, point: Vector) -> Bool {
  is_corner(@outline, point) or @parts.any(part => is_corner(part.shape, point))
}

fn is_corner(shape: Polygon, point: Vector) -> Bool {
  shape.edges.any(edge => edge.from.distance_to(point) < 0.01)
}
