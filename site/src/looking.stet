// The cup that the player is looking back from, and what it sees.
import ./collection
import ./game
import ./rules/aim { Aim }
import ./rules/cup { Cup }
import ./rules/flash { Beam }
import ./rules/leads { FacetSpot, Lead, Look, leads_from }
import ./rules/spectrum { Color }
import ./sound

pub var cup: Cup? = none

// A flash hides the beam and the ghost lamps, until a cup is chosen or its spot moves.
var is_beam_hidden = false

// Each cup keeps its spot, under its stone's id and its color.
var spots = Map<(Text, Color), FacetSpot>()

pub live look = @cup.map(cup => Look { cup, spot: @spots.get((game.puzzle.id, cup.color)) else 0 })
live beam = @look?.beam(game.puzzle.stone)

pub live leads: List<Lead> = if @cup is some(cup) and @beam is some(beam) {
  leads_from(beam.rays, cup, game.puzzle)
} else {
  []
}

pub live shown_beam: Beam? = if @is_beam_hidden { none } else { @beam }
pub live ghost_lamps: List<Aim> = if @is_beam_hidden { [] } else { @leads.map(lead => lead.aim) }

// The beam is never on the bench with a flash that's under way, or with a lit cup.
tested claim if @shown_beam is not none { game.phase == :aiming and game.lit.is_empty() }

tested claim if @cup is some(cup) { game.puzzle.cups.has(cup) }

pub fn toggle(pressed: Cup) {
  claim sound.ring never called and collection.keep never called
  claim game.set_aim never called

  if @cup == pressed { return stop() }
  @cup = pressed
  show_beam()

  // These fit on the screen together, but the list of cups is a long way below them.
  for id in ["look-back", "flash", "bench"] { Window.scroll_into_view(id) }
}

pub fn stop() { @cup = none }

pub fn clear_spots() { @spots.retain(((id, _), _) => id != game.puzzle.id) }

// A step past either end of the facet does nothing.
pub fn move_spot(next: Int) {
  claim sound.ring never called and collection.keep never called
  claim game.set_aim never called

  current = @look else return
  spot = FacetSpot.of(next) else return
  if spot == current.spot { return }
  @spots[(game.puzzle.id, current.cup.color)] = spot
  show_beam()
}

fn show_beam() {
  @is_beam_hidden = false
  game.put_flash_aside()
}

pub fn hide_beam() { @is_beam_hidden = true }
