// A flash's fan of light, as far as it has got. Colors add up where they overlap, so they're white
// until they part.
import ../rules/flash { Flash }
import ../rules/geometry { Vector }
import ../rules/ray { Ray }
import ../rules/spectrum { Color, full_brightness }
import ./paths { points }

pub view Fan(flash: Flash, time: Int, followed: Color? = none) {
  <g class="fan" stroke-linecap="round">
    for beam in flash.beams {
      <g
        class="beam {beam.color.name}"
        fill={beam.color.paint}
        stroke={beam.color.paint}
        opacity={if followed is none or followed == beam.color { 1.0 } else { 0.1 }}
        style.mix-blend-mode="screen"
      >
        for i, ray in beam.rays key i {
          if ray.ticks > 0 and time > ray.light.start {
            <Streak ray={ray} time={min(time, ray.end())}/>
          }
        }
      </g>
    }
  </g>
}

view Streak(ray: Ray, time: Int) {
  live tail = ray.light.course.from
  live tip = ray.point_when(time)

  // The eye sees faint light as brighter than it is.
  live glow = (F64(ray.light.brightness) / F64(full_brightness)).pow(0.45)

  <polygon points={haze(ray, @tip, 1.0)} stroke="none" fill-opacity={0.11 * @glow}/>
  <polygon points={haze(ray, @tip, 0.45)} stroke="none" fill-opacity={0.2 * @glow}/>
  <polyline
    points={points([@tail, @tip])}
    stroke-width={0.9 + 1.2 * @glow}
    stroke-opacity={min(1.0, 0.1 + 1.1 * @glow)}
  />
  if time < ray.end() {
    <circle cx={@tip.x} cy={@tip.y} r={12.0 * @glow} stroke="none" fill-opacity="0.2"/>
    <circle class="spark" cx={@tip.x} cy={@tip.y} r={0.5 + 4.0 * @glow} fill="#fff"/>
  }
}

// The glow round a ray, which spreads once the ray has left the stone.
fn haze(ray: Ray, tip: Vector, scale: F64) -> Text {
  tail = ray.light.course.from
  side = ray.light.course.heading.turned(90.0) * scale
  spread = if ray.light.exit_facet is none { 0.0 } else { 0.07 * tail.distance_to(tip) }
  (near, far) = (side * 4.0, side * (4.0 + spread))
  points([tail + near, tip + far, tip - far, tail - near])
}
