// The jeweler's bench, and dragging on it.
import ./collection
import ./drawing/back_beam { BackBeam, LookMarks }
import ./drawing/fan { Fan }
import ./drawing/fittings { Cup, GhostLamp, Lamp, Rail, Stripes }
import ./drawing/gem { Gem }
import ./drawing/guide { Guide }
import ./drawing/hint_marks { HintMarks }
import ./drawing/labels { Angles, Coaching, FacetNumbers }
import ./game
import ./hints
import ./looking
import ./rules/geometry { Vector }

const size = 810.0

// How near to the entry ring a press has to be to take hold of it, in pixels on the screen.
const ring_reach = 22.0

type Handle = entry | lamp
data Drag { pointer: Int, handle: Handle }

var drag: Drag? = none

fn point_of(event: PointerEvent) -> Vector {
  Vector { x: event.x / event.width - 0.5, y: event.y / event.height - 0.5 } * size
}

fn grab(event: PointerEvent) {
  if event.button != 0 { return }
  (point, stone) = (point_of(event), game.puzzle.stone)
  is_on_ring = point.distance_to(game.aim.entry(stone)) <= ring_reach * size / event.width
  handle: Handle = if is_on_ring or stone.outline.contains(point) { :entry } else { :lamp }
  @drag = Drag { pointer: event.id, handle }
  pull(event)
}

fn pull(event: PointerEvent) {
  held = @drag else return
  if held.pointer != event.id { return }
  game.set_aim(match held.handle {
    :entry => game.aim.entering_near(game.puzzle.stone, point_of(event))
    :lamp => game.aim.shining_from(game.puzzle.stone, point_of(event))
  })
}

fn let_go(event: PointerEvent) {
  if @drag?.pointer == event.id { @drag = none }
}

pub view Bench() {
  live stone = game.puzzle.stone

  <svg
    id="bench"
    class.dragging={@drag is not none}
    viewBox="{-size / 2.0} {-size / 2.0} {size} {size}"
    role="img"
    aria-label="{game.puzzle.name} on the bench"
    on.pointerdown={grab(event)}
    on.pointermove={pull(event)}
    on.pointerup={let_go(event)}
    on.pointercancel={let_go(event)}
  >
    <Rail/>
    if game.position == 0 and collection.solved.is_empty() { <Coaching/> }
    <Gem stone={@stone}/>
    <Stripes stone={@stone} targets={game.puzzle.targets}/>
    if game.fired is some(fired) {
      <g class="light" class.afterglow={game.phase == :aiming}>
        <Fan flash={fired} time={game.time} followed={game.followed}/>
      </g>
    }
    if game.phase == :aiming { <Guide flash={game.aimed}/> }
    if looking.shown_beam is some(beam) { <BackBeam beam={beam}/> }
    for target in game.puzzle.targets {
      <Cup stone={@stone} target={target} is_lit={game.lit.has(target)}/>
    }
    if hints.latest is some(hint) { <HintMarks puzzle={game.puzzle} hint={hint}/> }
    if looking.look is some(look) {
      <LookMarks cup={look.cup.center} spot={look.place().entry(@stone)}/>
      for i, aim in looking.ghost_lamps key i {
        <GhostLamp stone={@stone} aim={aim} color={look.cup.color}/>
      }
    }
    <Lamp stone={@stone} aim={game.aim}/>
    if game.fired is some(fired) and game.followed is some(color) {
      <Angles stone={@stone} beam={fired.beam(color)} time={game.time}/>
    }

    // These come last, so that nothing is drawn over them.
    <FacetNumbers stone={@stone}/>
  </svg>
}
