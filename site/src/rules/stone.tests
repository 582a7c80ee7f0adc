import ./helpers { block, box }

fn layered() -> Stone {
  layer = Part { filling: :clear(:garnet), shape: box(-100, 0, 100, 100) }
  block(:quartz, parts: [layer, Part { filling: :carbon, shape: box(40, 40, 60, 60) }])
}

fn downward(x: F64, y: F64) -> Course {
  Course { from: Vector { x, y }, heading: Vector { y: 1.0 } }
}

test "later parts lie over earlier ones" {
  fillings = [-150.0, -50.0, 20.0, 50.0].map(y => layered().filling_at(Vector { x: 50.0, y }))
  expect fillings == [:clear(:air), :clear(:quartz), :clear(:garnet), :carbon]
}

test "a course meets the top, the layer and the bottom in turn" {
  hits = [-150.0, -100.0, 0.0, 100.0].filter_map(y => layered().first_hit(downward(0.0, y)))
  expect hits.map(hit => hit.distance) == [50.0, 100.0, 100.0]
  expect hits.map(hit => hit.facet) == [some(0), none, some(2)]
}

test "a course beside the stone meets nothing" {
  expect layered().first_hit(downward(101.0, -150.0)) is none
}
