// The cup that the player is looking back from, and what it sees.
import ./game
import ./rules/leads { FacetSpot, Lead, Look, leads_from }
import ./rules/spectrum { Color }
import ./rules/target { Target }

pub var cup: Target? = none

// Each cup keeps its spot, under its stone's id and its color.
var spots = Map<(Text, Color), FacetSpot>()

pub live look = @cup.map(cup => Look { cup, spot: @spots.get((game.puzzle.id, cup.color)) else 0 })
pub live beam = @look?.beam(game.puzzle.stone)

pub live leads: List<Lead> = if @cup is some(cup) and @beam is some(beam) {
  leads_from(beam.rays, cup, game.puzzle)
} else {
  []
}

tested claim if @cup is some(cup) { game.puzzle.targets.has(cup) }

pub fn toggle(pressed: Target) {
  if @cup == pressed { return stop() }
  @cup = pressed
  game.put_flash_aside()
}

pub fn stop() { @cup = none }

// A step past either end of the facet does nothing.
pub fn move_spot(next: Int) {
  current = @look else return
  spot = FacetSpot.of(next) else return
  if spot == current.spot { return }
  @spots[(game.puzzle.id, current.cup.color)] = spot
  game.put_flash_aside()
}
