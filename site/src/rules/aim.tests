import ./helpers { block, is_at }

const square = block(:glass)

test "a head-on flash comes straight from the rail" {
  aim = Aim { spot: 10, tilt: 0 }
  expect is_at(aim.entry(square), -58.0, -100.0)
  expect is_at(aim.course(square).from, -58.0, -355.30)
  expect is_at(aim.course(square).heading, 0.0, 1.0)
}

test "a nudge goes round the outline, and stops at the widest tilt" {
  expect Aim { spot: 0, tilt: 0 }.nudged(square, spots: -1).spot == 199
  expect Aim { spot: 199, tilt: 169 }.nudged(square, spots: 1, tilt: 5)
    == Aim { spot: 0, tilt: 170 }
}

test "the entry moves to the nearest spot" {
  moved = Aim { spot: 0, tilt: 7 }.entering_near(square, Vector { x: 130.0, y: 3.0 })
  expect moved == Aim { spot: 75, tilt: 7 }
}

test "the lamp swings about the entry, and changes facet once it's behind it" {
  aim = Aim { spot: 10, tilt: 0 }
  expect aim.shining_from(square, Vector { x: 42.0, y: -200.0 }) == Aim { spot: 10, tilt: 90 }
  expect aim.shining_from(square, Vector { x: -300.0, y: -101.0 }) == Aim { spot: 10, tilt: -170 }
  expect aim.shining_from(square, Vector { x: -2.0, y: 300.0 }) == Aim { spot: 125, tilt: 0 }
}

test "any aim's flash meets the stone at its entry" (aim: Aim) {
  course = aim.course(square)
  hit = square.first_hit(course) else panic("it missed")
  expect hit.facet == aim.facet(square)
  expect course.point_at(hit.distance).distance_to(aim.entry(square)) < 1e-6
}

test "going back along any aim's own line gives that aim" (spot: u8, tilt: Tilt) {
  aim = Aim { spot: spot % 200, tilt }
  leaving = Course { from: aim.entry(square), heading: aim.course(square).heading * -1.0 }
  expect aim_back_along(leaving, aim.facet(square), square) == aim
}

test "an angle is rounded to half a degree, and gives no aim if that's too wide" {
  (degrees, tilt) = each((0.24, some(0)), (-8.26, some(-17)), (85.24, some(170)), (85.26, none))
  side = each(1, -1)
  heading = Vector { y: -1.0 }.turned(degrees * F64(side))
  found = aim_back_along(Course { from: Vector { x: -56.1, y: -100.0 }, heading }, 0, square)
  expect found == tilt.map(it => Aim { spot: 10, tilt: it * side })
}
