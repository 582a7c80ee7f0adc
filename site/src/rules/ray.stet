// One straight stretch of one color's path, and what it splits into at its end.
import ./cup { Cup }
import ./geometry { Course, Vector }
import ./optics { Material, Meeting, to_sine }
import ./spectrum { Brightness, Color, full_brightness }
import ./stone { Filling, Hit, Stone }

// Light could go on splitting for ever, so inside a stone it's counted as lost once it's this
// faint.
const faintest = full_brightness / 200

// Light that's setting off in a straight line. Times are in ticks, and light in air takes 1,000
// of them to cross one unit of the bench.
pub data Light {
  course: Course,
  brightness: Brightness,
  material: Material = :air,
  start: Int = 0,
  turns: Int = 0,
  exit_facet: Int? = none,
}

pub type Loss = faint | corner | carbon

// A ray that meets a facet has a normal there, which points the way that the ray was going.
pub type Fate = met(meeting: Meeting, normal: Vector, facet: Int?) | caught | escaped | lost(Loss)

pub data Ray { light: Light, length: F64, ticks: Int where it >= 0, fate: Fate }

pub fn Ray.end(self) -> Int { @light.start + @ticks }
pub fn Ray.end_point(self) -> Vector { @light.course.point_at(@length) }

pub fn Ray.point_when(self, time: Int) -> Vector {
  if time >= @end() { return @end_point() }
  @light.course.point_at(@length * F64(time - @light.start) / F64(@ticks))
}

spec fn reaches_own_cup(light: Light, color: Color, cups: [Cup]) -> Bool {
  any cup in cups {
    cup.color == color
      and light.exit_facet == cup.facet
      and cup.distance_along(light.course) is not none
  }
}

// The limit is written out again here, so that a change to the code's is noticed.
spec fn is_spent(light: Light) -> Bool {
  light.exit_facet is none and 1000 * light.brightness < 5 * full_brightness
}

// A ray is caught only if it leaves by its own cup's facet and meets that cup, and then always is.
pub spec fn is_caught_fairly(ray: Ray, color: Color, cups: [Cup]) -> Bool {
  (ray.fate is :caught) == reaches_own_cup(ray.light, color, cups)
}

// A ray is lost for just three reasons: it's too faint, or the first thing in its way is a corner
// or carbon. It records which, and carbon's own corners count as corners.
pub spec fn is_lost_fairly(ray: Ray, stone: Stone) -> Bool {
  course = ray.light.course
  is_going_on = not is_spent(ray.light) and ray.fate is not :caught
  meets_corner =
    stone.first_hit(course) is some(hit) and stone.has_corner_at(course.point_at(hit.distance))
  meets_carbon = stone.first_hit(course) is some(hit) and lies_beyond(hit, course, stone) is :carbon

  (ray.fate is :lost(:faint)) == is_spent(ray.light)
    and (ray.fate is :lost(:corner)) == (is_going_on and meets_corner)
    and (ray.fate is :lost(:carbon)) == (is_going_on and meets_carbon and not meets_corner)
}

// Any other ray is turned by the first edge in its way, according to its color, its angle, its own
// material and the one beyond that edge. It's gone only if no edge is in its way.
pub spec fn is_turned_fairly(ray: Ray, color: Color, stone: Stone) -> Bool {
  course = ray.light.course
  match ray.fate {
    :met(meeting, normal, facet) => stone.first_hit(course) is some(hit)
      and identical(ray.length, hit.distance)
      and identical(normal, across(hit, course))
      and facet == hit.facet
      and meeting.color == color
      and meeting.sine == to_sine(course.heading.cross(normal))
      and meeting.from == ray.light.material
      and lies_beyond(hit, course, stone) == :clear(meeting.to)
    :escaped => stone.first_hit(course) is none
    :caught | :lost(_) => true
  }
}

// The direction that's square to an edge, toward its far side.
spec fn across(hit: Hit, course: Course) -> Vector {
  hit.edge.normal() * hit.edge.normal().dot(course.heading).sign()
}

spec fn lies_beyond(hit: Hit, course: Course, stone: Stone) -> Filling {
  stone.filling_at(course.point_at(hit.distance) + across(hit, course) * 1e-5)
}

// Follows light until something stops it or turns it.
pub fn follow(light: Light, color: Color, stone: Stone, cups: [Cup]) -> Ray {
  claim identical(result.light, light)
  claim is_caught_fairly(result, color, cups)
  claim is_lost_fairly(result, stone)
  claim is_turned_fairly(result, color, stone)

  // Light that a facet has let out, with nothing in its way, is never said to be lost in the stone.
  claim if light.exit_facet is not none and stone.first_hit(light.course) is none {
    result.fate is :caught | :escaped
  }

  (length, fate) = next_stop(light, color, stone, cups)
  ticks = (length * F64(light.material.index(color))).round().to_int_clamped(low: 0)
  Ray { light, length, ticks, fate }
}

fn next_stop(light: Light, color: Color, stone: Stone, cups: [Cup]) -> (F64, Fate) {
  if light.exit_facet is none and light.brightness < faintest { return (0.0, :lost(:faint)) }

  // Outlines are convex, so nothing is in the way of light that has left by a facet.
  for cup in cups {
    if cup.color != color or light.exit_facet != cup.facet { continue }
    if cup.distance_along(light.course) is some(distance) { return (distance, :caught) }
  }

  if stone.first_hit(light.course) is some(hit) {
    return (hit.distance, fate_at(hit, light, color, stone))
  }

  (light.course.distance_to_rail(), :escaped)
}

fn fate_at(hit: Hit, light: Light, color: Color, stone: Stone) -> Fate {
  (point, heading) = (light.course.point_at(hit.distance), light.course.heading)

  // A corner has no one angle to turn light by.
  if stone.has_corner_at(point) { return :lost(:corner) }

  normal = hit.edge.normal() * hit.edge.normal().dot(heading).sign()
  :clear(beyond) = stone.filling_at(point + normal * 1e-5) else return :lost(:carbon)
  sine = to_sine(heading.cross(normal))
  :met(Meeting { color, from: light.material, to: beyond, sine }, normal, hit.facet)
}

// Light sets off only where and when a ray met an edge, and counts one more turn. It's either on
// the near side still, or it was allowed through to the far one. Only then has it left by a facet,
// and the lamp's own ray is coming in.
pub spec fn comes_from(light: Light, ray: Ray) -> Bool {
  :met(meeting, _, facet) = ray.fate else return false
  split = meeting.split(ray.light.brightness)
  is_reflected = light.brightness == split.reflected
    and light.material == meeting.from
    and light.exit_facet is none
  has_passed = meeting.can_escape()
    and light.brightness == split.passed
    and light.material == meeting.to
    and light.exit_facet == (if ray.light.turns > 0 { facet } else { none })

  identical(light.course.from, ray.end_point())
    and light.start == ray.light.start + ray.ticks
    and light.turns == ray.light.turns + 1
    and (is_reflected or has_passed)
}

// The light that sets off from the ray's end: first what's reflected, and then what gets through.
pub fn Ray.offspring(self) -> List<Light> {
  claim every light in result { comes_from(light, self) }
  claim if @fate is :met(meeting, _, _) {
    result[0].material == meeting.from
      and result[0].brightness == meeting.split(@light.brightness).reflected
      and every light in result[1..] { light.material == meeting.to }
  }

  claim match @fate {
    :met(meeting, _, _) => result.sum(light => light.brightness) == @light.brightness
      and result.size == (if meeting.can_escape() and @light.brightness > 0 { 2 } else { 1 })
    else => result.is_empty()
  }

  :met(meeting, normal, facet) = @fate else return []
  split = meeting.split(@light.brightness)
  forward = normal * @light.course.heading.dot(normal)
  sideways = @light.course.heading - forward
  reflected = Light {
    course: Course { from: @end_point(), heading: sideways - forward },
    brightness: split.reflected,
    material: meeting.from,
    start: @end(),
    turns: @light.turns + 1,
  }

  if split.passed == 0 { return [reflected] }

  bent = sideways * meeting.index_ratio() + normal * meeting.far_cosine()
  passed = Light {
    ..reflected,
    course: Course { from: @end_point(), heading: bent.unit() },
    brightness: split.passed,
    material: meeting.to,
    exit_facet: if @light.turns > 0 { facet } else { none },
  }

  [reflected, passed]
}
