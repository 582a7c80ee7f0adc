import ./aim { Tilt }
import ./geometry { Vector }
import ./helpers { block }
import ./puzzles { puzzles }
import ./ray { Light }
import ./spectrum { Color }

// The leads when "Look at" reads `percent`, as Entry and Angle.
fn leads_at(number: Int, color: Color, percent: Int) -> List<(Int, Int)> {
  chosen = puzzles[number]
  cup = chosen.cups.first_where(it => it.color == color) else panic("there's no such cup")
  rays = Look { cup, spot: percent / 2 }.beam(chosen.stone).rays
  leads_from(rays, cup, chosen).map(lead => (lead.aim.spot, lead.aim.tilt))
}

test "leads come brightest first, wherever they enter" {
  expect leads_at(2, :orange, 13) == [(44, -17)]
  expect leads_at(3, :violet, 51) == [(58, 155), (10, 2)]
  expect leads_at(6, :red, 1) == [(284, 68), (298, 68), (309, -54)]
}

test "a bright glint is no lead" { expect leads_at(4, :orange, 51).is_empty() }

test "a ray whose nearest aim leaves the cup dark is no lead, and nothing stands in for it" {
  expect leads_at(5, :red, 41).is_empty()
  expect leads_at(6, :red, 77) == [(71, 124)]
}

test "a ray that leaves wider than the Angle slider goes is no lead" {
  expect leads_at(1, :green, 35) == [(112, -16)]
}

test "beside a corner, a lead stays on its ray's facet, though a spot on the next is nearer" {
  (gem, cup) = (puzzles[3].stone, puzzles[3].cups[0])
  rays = Look { cup, spot: 24 }.beam(gem).rays.filter(it => it.light.exit_facet == 0)
  expect rays.any(
    it => Aim { spot: 0, tilt: 0 }.entering_near(gem, it.light.course.from).spot == 249
  )
  expect leads_at(3, :red, 49) == [(0, -4)]
  expect leads_at(3, :green, 55) == [(199, -89), (118, -89)]
}

test "the 1,600 spots that can be looked at have 1,950 leads" {
  var counts = List<Int>()
  for number, chosen in puzzles {
    for cup in chosen.cups {
      for percent in 1..100 by 2 { counts.push(leads_at(number, cup.color, percent).size) }
    }
  }

  expect counts.size == 1_600 and counts.sum() == 1_950
}

// No real beam has a tie, or a ray with just a tenth, so these rays are made up.
test "a tenth is bright enough, and a tie goes to the lower Entry" {
  cup = Cup { color: :red, facet: 2, center: Vector { y: 200.0 } }
  slab = Puzzle { ..puzzles[0], stone: block(:glass), cups: [cup] }
  made_up = [(6.0, 100_000), (2.0, 99_999), (-2.0, 100_000), (10.0, 100_001)]
  rays = made_up.map(((x, brightness)) => {
    course = Course { from: Vector { x, y: -100.0 }, heading: Vector { y: -1.0 } }
    Ray {
      light: Light { course, brightness, exit_facet: 0 },
      length: 1.0,
      ticks: 1,
      fate: :escaped,
    }
  })

  expect leads_from(rays, cup, slab).map(lead => lead.aim.spot) == [27, 24, 26]
}

// A slow model of the rule for leads, which README.md gives under "Working back from a cup". It
// tries the facet's every spot, and every half degree.
fn modeled_aims(rays: [Ray], cup: Cup, chosen: Puzzle) -> List<Aim> {
  gem = chosen.stone
  var found = List<(Int, Int, Tilt)>()
  for ray in rays {
    has_been_inside = ray.light.turns > 1 and ray.fate is :escaped
    if not has_been_inside or ray.light.brightness < 100_000 { continue }
    course = ray.light.course
    facet = nearest(0, gem.outline.edges.size, it => {
      edge = gem.outline.edges[it]
      edge.normal().dot(course.from - edge.from).abs()
    })

    spot = nearest(facet * 50, facet * 50 + 50, it => {
      gem.outline.edges[it / 50].point_at(F64(it % 50 * 2 + 1) / 100.0).distance_to(course.from)
    })

    normal = gem.outline.edges[spot / 50].normal()
    halves = nearest(-360, 360, it => normal.turned(F64(it) / 2.0).distance_to(course.heading))
    if halves.abs() > 170 { continue }
    caught =
      chosen.flash(Aim { spot, tilt: halves }).beam(cup.color).rays.filter(it => it.fate is :caught)
    if caught.sum(it => it.light.brightness) >= 100_000 {
      found.push((-ray.light.brightness, spot, halves))
    }
  }

  found.sorted().map(((_, spot, tilt)) => Aim { spot, tilt })
}

fn nearest(from: Int, to: Int, gap: fn(Int) -> F64) -> Int {
  List.filled_by(to - from, i => from + i).min_by(it => gap(it)) else panic("there's no choice")
}

test "from every cup and every spot, the leads are the model's" {
  chosen = puzzles[each(0..puzzles.size)]
  for cup in chosen.cups {
    var spots_with_leads = 0
    for spot in 0..50 {
      rays = Look { cup, spot }.beam(chosen.stone).rays
      aims = leads_from(rays, cup, chosen).map(lead => lead.aim)
      expect aims == modeled_aims(rays, cup, chosen)
      if not aims.is_empty() { spots_with_leads += 1 }

      // A phone's screen has room for three, and none is listed twice.
      expect aims.size <= 3 and Set.of(aims).size == aims.size
    }

    expect spots_with_leads > 20
  }
}
