fn meeting_at(degrees: F64, color: Color, from: Material, to: Material) -> Meeting {
  Meeting { color, from, to, sine: to_sine(degrees.to_radians().sin()) }
}

test "diamond traps green light beyond its critical angle of 24.4°" {
  expect meeting_at(24.3, :green, :diamond, :air).split(1000).passed > 0
  expect meeting_at(24.5, :green, :diamond, :air).split(1000)
    == Split { reflected: 1000, passed: 0 }
}

test "at one angle, red escapes and violet is trapped" {
  expect meeting_at(25.0, :red, :diamond, :air).can_escape()
  expect not meeting_at(25.0, :violet, :diamond, :air).can_escape()
}

test "the far material matters too" {
  // The limit from diamond into quartz is asin(1.55 / 2.42), which is 39.8°.
  expect meeting_at(39.7, :green, :diamond, :quartz).can_escape()
  expect not meeting_at(39.9, :green, :diamond, :quartz).can_escape()
}

test "head-on, diamond reflects (1.42 / 3.42)² of the light" {
  expect meeting_at(0.0, :green, :air, :diamond).split(10_000).reflected == 1724
  expect meeting_at(0.0, :green, :diamond, :air).split(10_000).reflected == 1724
}

test "at Brewster's angle, only one polarization is reflected" {
  // That leaves half of ((n² - 1) / (n² + 1))².
  brewster = F64(2.42).atan().to_degrees()
  expect meeting_at(brewster, :green, :air, :diamond).split(10_000).reflected == 2508
}
