// A beam that's shone back from a cup. It's all there at once, in dashes and arrowheads and with no
// glow, so that it isn't taken for a flash.
import ../rules/cup { needed_brightness }
import ../rules/flash { Beam }
import ../rules/geometry { Vector }
import ../rules/ray { Ray }
import ../rules/spectrum { full_brightness }
import ./paths { placement, points }

// A shorter ray has no room for an arrowhead.
const shortest_arrow = 40.0

pub view BackBeam(beam: Beam) {
  <g class="back-beam" stroke={beam.color.paint}>
    for i, ray in beam.rays key i {
      if ray.length > 0.0 { <BackRay ray={ray}/> }
    }
  </g>
}

view BackRay(ray: Ray) {
  live course = ray.light.course
  live strength = (F64(ray.light.brightness) / F64(full_brightness)).sqrt()

  <g stroke-width={1.0 + 2.5 * @strength} stroke-opacity={min(1.0, 0.15 + 1.4 * @strength)}>
    <polyline points={points([@course.from, ray.end_point()])}/>
    if ray.light.brightness >= needed_brightness and ray.length > shortest_arrow {
      <path
        transform={placement(@course.point_at(ray.length / 2.0), @course.heading)}
        d="M -6 -7 L 4 0 L -6 7"
      />
    }
  </g>
}

// The chosen cup and the spot that it's looking at. These stay when a flash hides the beam.
pub view LookMarks(cup: Vector, spot: Vector) {
  <circle class="chosen-cup" cx={cup.x} cy={cup.y} r="25"/>
  <path class="looked-at" d="M {points([spot])} m -8 0 l 8 -8 l 8 8 l -8 8 Z"/>
}
