// Writing on the bench: first instructions, the facets' numbers, and the angles along one color's
// path.
import ../rules/flash { Beam }
import ../rules/stone { Stone }
import ../rules/target { needed_brightness }

pub view Coaching() {
  <g class="coaching">
    <text y="226">"Drag the white ring and the lamp,"</text>
    <text y="258">"then press Flash."</text>
  </g>
}

pub view FacetNumbers(stone: Stone) {
  for i, edge in stone.outline.edges key i {
    place = edge.point_at(0.5) - edge.normal() * 13.0
    <text class="facet-number" x={place.x} y={place.y}>"{i + 1}"</text>
  }
}

pub view Angles(beam: Beam, time: Int) {
  for i, ray in beam.rays key i {
    :met(meeting, normal, _) = ray.fate else continue
    if ray.light.turns == 0 or ray.light.brightness < needed_brightness or time < ray.end() {
      continue
    }
    point = ray.end_point()
    <circle cx={point.x} cy={point.y} r="3.5" fill="#fff"/>
    <text class="angle" x={point.x + normal.x * 56.0} y={point.y + normal.y * 24.0}>
      "{meeting.degrees().to_fixed(0)}° "
      if meeting.can_escape() { "splits" } else { "trapped" }
    </text>
  }
}
