// The brass on the bench: the rail, the lamp, its ghosts and the cups.
import math { tau }
import ../rules/aim { Aim }
import ../rules/cup { Cup, cup_radius }
import ../rules/geometry { Vector, rail_radius }
import ../rules/spectrum { Color }
import ../rules/stone { Stone }
import ./paths { placement, points }

const barrel = "M 0 -13 L -13 -9 H -35 q -4 0 -4 4 v 10 q 0 4 4 4 H -13 L 0 13 Z"

pub view Rail() {
  <circle class="pad" r={rail_radius + 16.0}/>
  <circle class="rail" r={rail_radius}/>
  <Ticks count={180} length={5.0}/>
  <Ticks count={36} length={11.0}/>
}

// The ticks are the dashes of one wide circle.
view Ticks(count: Int, length: F64) {
  live radius = rail_radius + length / 2.0

  <circle
    class="ticks"
    r={@radius}
    stroke-width={length}
    stroke-dasharray="1 {tau * @radius / F64(count) - 1.0}"
  />
}

pub view Lamp(stone: Stone, aim: Aim) {
  live course = aim.course(stone)
  live entry = aim.entry(stone)

  <polyline class="head-on" points={points([@entry, @entry + aim.normal(stone) * 52.0])}/>
  <polyline class="sight" points={points([@course.from, @entry])}/>
  <circle class="entry" cx={@entry.x} cy={@entry.y} r="11"/>
  <g class="lamp" transform={placement(@course.from, @course.heading)}>
    <circle class="halo" cx="-14" r="30"/>
    <path class="barrel" d={barrel}/>
    <path class="grip" d="M -13 -9 v 18 M -22 -9 v 18 M -26 -9 v 18 M -30 -9 v 18"/>
    <ellipse rx="3.5" ry="12" fill="#fff"/>
  </g>
}

pub fn lamp_middle(stone: Stone, aim: Aim) -> Vector { aim.course(stone).point_at(-19.5) }

// The outline of the lamp, where a lead would put it.
pub view GhostLamp(stone: Stone, aim: Aim, color: Color) {
  live course = aim.course(stone)

  <path
    class="ghost-lamp"
    color={color.paint}
    transform={placement(@course.from, @course.heading)}
    d={barrel}
  />
}

pub view CupOnBench(stone: Stone, cup: Cup, is_lit: Bool) {
  live toward_facet = stone.outline.edges[cup.facet].point_at(0.5) - cup.center

  <g
    class="cup"
    class.lit={is_lit}
    color={cup.color.paint}
    transform="translate({cup.center.x} {cup.center.y})"
  >
    <path
      class="claw"
      transform={placement(Vector {}, @toward_facet)}
      d="M 0 -19.5 A 19.5 19.5 0 0 0 0 19.5"
    />
    if is_lit {
      <circle class="ripple" r={cup_radius}/>
      <path class="sparkle" d="M 0 -46 L 3 -3 L 46 0 L 3 3 L 0 46 L -3 3 L -46 0 L -3 -3 Z"/>
    }
    <circle class="bowl" r={cup_radius - 1.0}/>
    <text y="5.5">{cup.color.label.first_bytes(1)}</text>
  </g>
}

// Each cup's facet has a stripe in its color. Stripes on the same facet lie side by side.
pub view Stripes(stone: Stone, cups: List<Cup>) {
  for i, cup in cups {
    edge = stone.outline.edges[cup.facet]
    lane = cups[..i].count(other => other.facet == cup.facet)
    offset = edge.normal() * (6.0 + 5.0 * F64(lane))
    <polyline
      class="stripe"
      stroke={cup.color.paint}
      points={points([edge.from + offset, edge.to + offset])}
    />
  }
}
