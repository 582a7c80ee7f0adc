// The jeweler's bench, and pressing and dragging on it.
import ./collection
import ./drawing/back_beam { BackBeam, LookMarks }
import ./drawing/fan { Fan }
import ./drawing/fittings { CupOnBench, GhostLamp, Lamp, Rail, Stripes, lamp_middle }
import ./drawing/gem { Gem }
import ./drawing/guide { Guide }
import ./drawing/hint_marks { HintMarks }
import ./drawing/labels { Angles, Coaching, FacetNumbers }
import ./game
import ./hints
import ./looking
import ./rules/aim { Aim }
import ./rules/cup { Cup }
import ./rules/geometry { Vector }

const size = 810.0

// How near to the entry ring a press has to be to take hold of it, in pixels on the screen. A
// finger has the same reach for cups and ghost lamps.
const ring_reach = 22.0

// How far a cup or a ghost lamp is drawn from its middle, in the bench's units.
const fitting_radius = 24.0

// A press on a ghost lamp may wobble by this many pixels before it's a drag.
const wobble = 10.0

type Handle = entry | lamp | cup(Cup) | ghost_lamp(Aim)
data Drag { pointer: Int, handle: Handle, start: Vector }

var drag: Drag? = none

fn point_of(event: PointerEvent) -> Vector {
  Vector { x: event.x / event.width - 0.5, y: event.y / event.height - 0.5 } * size
}

fn to_bench_units(pixels: F64, event: PointerEvent) -> F64 { pixels * size / event.width }

fn handle_at(event: PointerEvent) -> Handle {
  (point, stone) = (point_of(event), game.puzzle.stone)
  reach = to_bench_units(ring_reach, event)
  if point.distance_to(game.aim.entry(stone)) <= reach or stone.outline.contains(point) {
    return :entry
  }

  // Their reaches overlap, so the nearest takes the press.
  cups = game.puzzle.cups.map(cup => (Handle.cup(cup), cup.center))
  ghosts = looking.ghost_lamps.map(aim => (Handle.ghost_lamp(aim), lamp_middle(stone, aim)))
  (nearest, middle) = (cups + ghosts).min_by(it => it.1.distance_to(point)) else return :lamp
  limit = if event.touch { max(fitting_radius, reach) } else { fitting_radius }
  if middle.distance_to(point) <= limit { nearest } else { :lamp }
}

fn grab(event: PointerEvent) {
  if event.button != 0 { return }
  handle = handle_at(event)
  @drag = Drag { pointer: event.id, handle, start: point_of(event) }
  if handle is :cup(cup) { looking.toggle(cup) }
  pull(event)
}

fn pull(event: PointerEvent) {
  edit held = @drag else return
  if held.pointer != event.id { return }
  (point, stone) = (point_of(event), game.puzzle.stone)

  // The lamp may be standing on a ghost, and can still be dragged from there.
  has_moved = point.distance_to(held.start) > to_bench_units(wobble, event)
  if held.handle is :ghost_lamp(_) and has_moved { held.handle = :lamp }
  game.set_aim(match held.handle {
    :entry => game.aim.entering_near(stone, point)
    :lamp => game.aim.shining_from(stone, point)
    :cup(_) | :ghost_lamp(_) => return
  })
}

fn lift(event: PointerEvent) {
  held = @drag else return
  if held.pointer == event.id and held.handle is :ghost_lamp(aim) { game.set_aim(aim) }
  let_go(event)
}

fn let_go(event: PointerEvent) {
  if @drag?.pointer == event.id { @drag = none }
}

pub view Bench() {
  live stone = game.puzzle.stone

  <svg
    id="bench"
    class.dragging={@drag is not none}
    viewBox="{-size / 2.0} {-size / 2.0} {size} {size}"
    role="img"
    aria-label="{game.puzzle.name} on the bench"
    on.pointerdown={grab(event)}
    on.pointermove={pull(event)}
    on.pointerup={lift(event)}
    on.pointercancel={let_go(event)}
    // Choosing a cup can scroll the page, and the tap mustn't then click what's under the finger.
    on.touchend={event.prevent_default()}
  >
    <Rail/>
    if game.position == 0 and collection.solved.is_empty() { <Coaching/> }
    <Gem stone={@stone}/>
    <Stripes stone={@stone} cups={game.puzzle.cups}/>
    if game.fired is some(fired) {
      <g class="light" class.afterglow={game.phase == :aiming}>
        <Fan flash={fired} time={game.time} followed={game.followed}/>
      </g>
    }
    if game.phase == :aiming { <Guide flash={game.aimed}/> }
    if looking.shown_beam is some(beam) { <BackBeam beam={beam}/> }
    for cup in game.puzzle.cups {
      <CupOnBench stone={@stone} cup={cup} is_lit={game.lit.has(cup)}/>
    }
    if hints.latest is some(hint) { <HintMarks puzzle={game.puzzle} hint={hint}/> }
    if looking.look is some(look) {
      <LookMarks cup={look.cup.center} spot={look.place().entry(@stone)}/>
      for i, aim in looking.ghost_lamps key i {
        <GhostLamp stone={@stone} aim={aim} color={look.cup.color}/>
      }
    }
    <Lamp stone={@stone} aim={game.aim}/>
    if game.fired is some(fired) and game.followed is some(color) {
      <Angles stone={@stone} beam={fired.beam(color)} time={game.time}/>
    }

    // These come last, so that nothing is drawn over them.
    <FacetNumbers stone={@stone}/>
  </svg>
}
