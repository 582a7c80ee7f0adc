import ./geometry { Course, Vector }
import ./ray { Fate, Light }
import ./spectrum { Brightness }

fn ended(fate: Fate, brightness: Brightness, facet: Int? = none) -> Ray {
  course = Course { from: Vector {}, heading: Vector { x: 1.0 } }
  Ray { light: Light { course, brightness, exit_facet: facet }, length: 1.0, ticks: 1, fate }
}

test "a tie goes to the lower facet, then carbon, then corners, then the glint" {
  rays = [
    ended(:escaped, 200_000),
    ended(:lost(:corner), 200_000),
    ended(:lost(:carbon), 200_000),
    ended(:escaped, 200_000, facet: 5),
    ended(:escaped, 200_000, facet: 2),
  ]
  for i, expected in [Sink.glint, Sink.corners, Sink.carbon, Sink.facet(5), Sink.facet(2)] {
    expect largest_sink(rays[..i + 1], 0) == expected
    expect largest_sink(rays[..i + 1].reversed(), 0) == expected
  }
}

test "shares are added up and compared exactly, though both would read as 41%" {
  speck = ended(:lost(:carbon), 205_001)
  rays = [speck, ended(:escaped, 410_001, facet: 1), speck]
  expect largest_sink(rays, 0) == :carbon and Sink.carbon.share(rays) == 410_002
}

test "the cup's own facet, light that faded, and two facets together don't count" {
  rays = [
    ended(:escaped, 90_000, facet: 3),
    ended(:lost(:faint), 740_000),
    ended(:escaped, 50_000, facet: 1),
    ended(:escaped, 50_000, facet: 2),
    ended(:escaped, 70_000),
  ]
  expect largest_sink(rays, 3) == :glint
}
