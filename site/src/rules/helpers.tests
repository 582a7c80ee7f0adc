import ./geometry { Polygon, Vector }
import ./optics { Material }
import ./stone { Part, Stone }

// A square whose facets are the top, the right, the bottom and the left. Spots are 4 apart.
pub fn block(material: Material, take parts: List<Part> = []) -> Stone {
  Stone { material, outline: box(-100, -100, 100, 100), parts }
}

pub fn box(left: Int, top: Int, right: Int, bottom: Int) -> Polygon {
  Polygon([(left, top), (right, top), (right, bottom), (left, bottom)])
}

pub fn is_at(point: Vector, x: F64, y: F64) -> Bool { point.distance_to(Vector { x, y }) < 0.02 }
