// A stone's cut, and what it's made of at each point.
import ./geometry { Course, Edge, Polygon, Vector }
import ./optics { Material }

// Carbon is black, and soaks up any light that touches it.
pub type Filling = clear(Material) | carbon

pub data Part { filling: Filling, shape: Polygon }

// The outline goes clockwise. Each part is a layer or a flaw, and lies over those before it.
pub data Stone { material: Material, outline: Polygon, parts: List<Part> = [] }

// `facet` is the edge's place in the outline, or none for an edge inside the stone.
pub data Hit { distance: F64, edge: Edge, facet: Int? }

pub fn Stone.filling_at(self, point: Vector) -> Filling {
  spec is_inside = @outline.contains(point)
  claim if not is_inside { result == :clear(:air) }
  claim if is_inside and is_clear_of(@parts, point) { result == :clear(@material) }
  claim every i, part in @parts {
    if is_inside and part.shape.contains(point) and is_clear_of(@parts[i + 1..], point) {
      result == part.filling
    }
  }

  if not @outline.contains(point) { return :clear(:air) }
  @parts.last_where(part => part.shape.contains(point))?.filling else :clear(@material)
}

spec fn is_clear_of(parts: [Part], point: Vector) -> Bool {
  every part in parts { not part.shape.contains(point) }
}

pub fn Stone.first_hit(self, course: Course) -> Hit? {
  claim if result is some(hit) { is_real(hit, self, course) }

  // No edge is nearer, apart from a layer's that lies along the one that was found.
  claim is_open_until(result, @outline.edges, course)
  claim every part in @parts { not is_well_before(nearest_hit(part.shape, course), result) }

  var nearest = nearest_hit(@outline, course)
  for at, part in @parts {
    invariant is_open_until(nearest, @outline.edges, course)
    invariant every done in @parts[..at] {
      not is_well_before(nearest_hit(done.shape, course), nearest)
    }

    hit = nearest_hit(part.shape, course) else continue

    // A layer shares some edges with the outline, and those count as the outline's.
    if hit.distance + 1e-6 < (nearest?.distance else F64.infinity()) {
      nearest = Hit { ..hit, facet: none }
    }
  }

  nearest
}

// A hit is on the facet that it names, or on an edge of a layer or a flaw if it names none.
spec fn is_real(hit: Hit, stone: Stone, course: Course) -> Bool {
  if hit.facet is not none { return is_on(hit, stone.outline, course) }
  any part in stone.parts {
    nearest_hit(part.shape, course) is some(found) and identical(hit, Hit { ..found, facet: none })
  }
}

spec fn is_on(hit: Hit, shape: Polygon, course: Course) -> Bool {
  hit.facet is some(facet)
    and 0 <= facet < shape.edges.size
    and identical(shape.edges[facet], hit.edge)
    and identical(course.distance_to_edge(hit.edge), some(hit.distance))
}

spec fn is_open_until(stop: Hit?, edges: [Edge], course: Course) -> Bool {
  every edge in edges {
    not (course.distance_to_edge(edge) is some(distance) and distance < reach(stop))
  }
}

spec fn is_well_before(first: Hit?, second: Hit?) -> Bool {
  first is some(hit) and hit.distance + 1e-6 < reach(second)
}

spec fn reach(stop: Hit?) -> F64 { stop?.distance else F64.infinity() }

fn nearest_hit(shape: Polygon, course: Course) -> Hit? {
  claim if result is some(hit) { is_on(hit, shape, course) }
  claim is_open_until(result, shape.edges, course)

  var nearest: Hit? = none
  for facet, edge in shape.edges {
    distance = course.distance_to_edge(edge) else continue
    if distance < (nearest?.distance else F64.infinity()) {
      nearest = Hit { distance, edge, facet }
    }
  }

  nearest
}

pub fn Stone.has_corner_at(self, point: Vector) -> Bool {
  claim result
    == (is_by_corner(point, @outline) or any part in @parts { is_by_corner(point, part.shape) })

  is_corner(@outline, point) or @parts.any(part => is_corner(part.shape, point))
}

// A ray looks 1e-5 past an edge for what's beyond it. Much nearer to the tip of a crack than this,
// it would look right across the crack.
fn is_corner(shape: Polygon, point: Vector) -> Bool {
  shape.edges.any(edge => edge.from.distance_to(point) < 1e-4)
}

// The reach is written out again here, since a wider one would lose bright rays unnoticed.
spec fn is_by_corner(point: Vector, shape: Polygon) -> Bool {
  any edge in shape.edges { edge.from.distance_to(point) < 1e-4 }
}
