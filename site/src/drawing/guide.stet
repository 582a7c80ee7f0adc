// The faint lines that help with aiming. They show only bright light, for its first few turns, and
// stop just outside the stone, so it still takes a flash to find out.
import ../rules/cup { needed_brightness }
import ../rules/flash { Flash }
import ../rules/ray { Ray }
import ./paths { points }

const turns_shown = 5
const reach_outside = 60.0

pub view Guide(flash: Flash) {
  <g class="guide" stroke-linecap="round">
    for beam in flash.beams {
      <g class={beam.color.name} stroke={beam.color.paint} style.mix-blend-mode="screen">
        for i, ray in beam.rays.filter(is_shown) key i { <GuideLine ray={ray}/> }
      </g>
    }
  </g>
}

fn is_shown(ray: Ray) -> Bool {
  is_glint = ray.light.turns == 1 and ray.light.material == :air
  1 <= ray.light.turns <= turns_shown and ray.light.brightness >= needed_brightness and not is_glint
}

view GuideLine(ray: Ray) {
  live course = ray.light.course

  if ray.light.exit_facet is none {
    <polyline points={points([@course.from, ray.end_point()])} stroke-opacity="0.75"/>
  } else {
    <polyline
      points={points([@course.from, @course.point_at(reach_outside)])}
      stroke-width="2"
      stroke-dasharray="1 5"
    />
  }
}
