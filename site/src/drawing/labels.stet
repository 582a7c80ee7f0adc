// Writing on the bench: first instructions, the facets' numbers, and the angles along one color's
// path.
import ../rules/cup { needed_brightness }
import ../rules/flash { Beam }
import ../rules/geometry { Edge, Vector }
import ../rules/ray { Ray }
import ../rules/stone { Stone }

// Numbers and angles are placed for this radius on every screen. app.css has it too, as the usual
// `--badge-radius`, but draws a badge at 19.5 on the smallest benches and at 13 on the largest.
const badge_radius = 18.0

// This is placed between the rays of the opening flash.
pub view Coaching() {
  <g class="coaching">
    <text x="36" y="216">"Drag the white ring"</text>
    <text x="36" y="248">"and the lamp,"</text>
    <text x="36" y="280">"then press Flash."</text>
  </g>
}

pub view FacetNumbers(stone: Stone) {
  for i, edge in stone.outline.edges key i {
    place = number_place(edge, stone)
    <circle class="badge" cx={place.x} cy={place.y} r={badge_radius}/>
    <text class="facet-number" x={place.x} y={place.y}>"{i + 1}"</text>
  }
}

// A number is far enough inside its facet for the entry ring to pass, and moves along it if it
// would hide a flaw or a seam.
fn number_place(edge: Edge, stone: Stone) -> Vector {
  places = [0.5, 0.4, 0.6, 0.3, 0.7].map(share => edge.point_at(share) - edge.normal() * 31.0)
  lines = stone.parts.flat_map(part => part.shape.edges)
  clear =
    places.first_where(place => lines.all(line => line.distance_to(place) > badge_radius + 4.0))
  clear else panic("the facet has no room for its number")
}

data Label { point: Vector, place: Vector, words: Text }

pub view Angles(stone: Stone, beam: Beam, time: Int) {
  for i, label in angle_labels(stone, beam, time) key i {
    <circle cx={label.point.x} cy={label.point.y} r="3.5" fill="#fff"/>
    <text class="angle" x={label.place.x} y={label.place.y}>{label.words}</text>
  }
}

// A label is left out if it would cover an earlier one.
fn angle_labels(stone: Stone, beam: Beam, time: Int) -> List<Label> {
  arrived = beam.rays.filter(ray => ray.end() <= time).sorted_by(ray => ray.end())
  numbers = stone.outline.edges.map(edge => number_place(edge, stone))
  var labels = List<Label>()
  for label in arrived.filter_map(ray => label_of(ray, numbers)) {
    if not labels.any(other => label.covers(other)) { labels.push(label) }
  }

  labels
}

// A label goes beyond its edge, or else wherever nearby it's clear of the facets' numbers.
fn label_of(ray: Ray, numbers: [Vector]) -> Label? {
  :met(meeting, normal, _) = ray.fate else return none
  if ray.light.turns == 0 or ray.light.brightness < needed_brightness { return none }
  event = if meeting.can_escape() { "splits" } else { "trapped" }
  places = [0.0, 45.0, -45.0, 90.0, -90.0, 135.0, -135.0, 180.0].map(degrees => {
    side = normal.turned(degrees)
    ray.end_point() + Vector { x: side.x * 56.0, y: side.y * 24.0 }
  })

  Label {
    point: ray.end_point(),
    place: try places.first_where(place => numbers.all(number => is_clear_of(place, number))),
    words: "{meeting.degrees().to_fixed(0)}° {event}",
  }
}

fn is_clear_of(place: Vector, number: Vector) -> Bool {
  gap = place - number
  gap.x.abs() > 56.0 + badge_radius or gap.y.abs() > 12.0 + badge_radius
}

fn Label.covers(self, other: Label) -> Bool {
  gap = @place - other.place
  gap.x.abs() < 105.0 and gap.y.abs() < 22.0
}
