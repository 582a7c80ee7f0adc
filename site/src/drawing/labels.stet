// Writing on the bench: first instructions, the facets' numbers, and the angles along one color's
// path.
import ../rules/flash { Beam }
import ../rules/geometry { Vector }
import ../rules/ray { Ray }
import ../rules/stone { Stone }
import ../rules/target { needed_brightness }

pub view Coaching() {
  <g class="coaching">
    <text y="226">"Drag the white ring and the lamp,"</text>
    <text y="258">"then press Flash."</text>
  </g>
}

pub view FacetNumbers(stone: Stone) {
  for i, edge in stone.outline.edges key i {
    place = edge.point_at(0.5) - edge.normal() * 13.0
    <text class="facet-number" x={place.x} y={place.y}>"{i + 1}"</text>
  }
}

data Label { point: Vector, place: Vector, words: Text }

pub view Angles(beam: Beam, time: Int) {
  for i, label in angle_labels(beam, time) key i {
    <circle cx={label.point.x} cy={label.point.y} r="3.5" fill="#fff"/>
    <text class="angle" x={label.place.x} y={label.place.y}>{label.words}</text>
  }
}

// A label is left out if it would cover an earlier one.
fn angle_labels(beam: Beam, time: Int) -> List<Label> {
  arrived = beam.rays.filter(ray => ray.end() <= time).sorted_by(ray => ray.end())
  var labels = List<Label>()
  for label in arrived.filter_map(label_of) {
    if not labels.any(other => label.covers(other)) { labels.push(label) }
  }

  labels
}

fn label_of(ray: Ray) -> Label? {
  :met(meeting, normal, _) = ray.fate else return none
  if ray.light.turns == 0 or ray.light.brightness < needed_brightness { return none }
  event = if meeting.can_escape() { "splits" } else { "trapped" }
  Label {
    point: ray.end_point(),
    place: ray.end_point() + Vector { x: normal.x * 56.0, y: normal.y * 24.0 },
    words: "{meeting.degrees().to_fixed(0)}° {event}",
  }
}

fn Label.covers(self, other: Label) -> Bool {
  gap = @place - other.place
  gap.x.abs() < 105.0 and gap.y.abs() < 22.0
}
