// Geometry, written as SVG's attributes need it.
import ../rules/geometry { Polygon, Vector }

pub fn points(corners: [Vector]) -> Text { corners.map(pair).join(" ") }

pub fn outline_points(shape: Polygon) -> Text { points(shape.edges.map(edge => edge.from)) }

// Moves a drawing that's at the origin, facing right.
pub fn placement(position: Vector, facing: Vector) -> Text {
  "translate({pair(position)}) rotate({facing.degrees().to_fixed(1)})"
}

fn pair(point: Vector) -> Text { "{point.x.to_fixed(1)},{point.y.to_fixed(1)}" }
