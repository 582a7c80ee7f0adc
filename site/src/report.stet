// What the latest flash did for each cup. Pressing one looks back from it.
import ./game
import ./looking
import ./rules/cup { Cup, needed_brightness }
import ./rules/outcome { tally, verdict }
import ./rules/sinks { Sink }
import ./rules/spectrum { full_brightness }
import ./tries { BestTry }

pub view Report() {
  <section aria-label="Cups">
    <div><p class="eyebrow" role="status">{headline()}</p><BestTry/></div>
    <ul>
      for cup in game.puzzle.cups { <CupLine cup={cup}/> }
    </ul>
  </section>
}

view CupLine(cup: Cup) {
  <li class="verdict">
    <button
      id="cup-{cup.color.name}"
      class="plain"
      aria-label="Look back from {cup.color.name}"
      aria-describedby="news-{cup.color.name}"
      aria-pressed={looking.cup == cup}
      on.click={looking.toggle(cup)}
    >
      <i style.background-color={cup.color.paint}></i>
      <b>{cup.color.label}</b>
      <span id="news-{cup.color.name}">{news_of(cup)}</span>
    </button>
  </li>
}

fn headline() -> Text {
  if game.phase == :aiming and game.has_ended { return "Your last flash" }
  "{game.lit.size} of {game.puzzle.cups.size} cups lit"
}

fn news_of(cup: Cup) -> Text {
  waiting = "must leave by facet {cup.facet + 1}"
  fired = game.fired else return waiting
  if game.phase == :aiming and not game.has_ended { return waiting }

  caught = tally(fired.beam(cup.color), game.time).caught
  if caught < needed_brightness and not game.has_ended { return waiting }
  match verdict(fired, cup) {
    :lit => "lit, with {percent(caught)} of its light"
    :wide(degrees) => "right facet, but {max(degrees, 0.1).to_fixed(1)}° wide"
    :faint => "too faint: {percent(caught)}, and needs {percent(needed_brightness)}"
    :wrong_facet => "came from the wrong facet"
    :scattered(left) => "{percent(left)} left by facet {cup.facet + 1}, but scattered"
    :glanced => "only glanced off the outside"
    :trapped => "too shallow to escape facet {cup.facet + 1}"
    :astray(sink, brightness) => "{percent(brightness)} {words_for(sink, cup)}"
  }
}

fn words_for(sink: Sink, cup: Cup) -> Text {
  match sink {
    :facet(other) => "left by facet {other + 1}, not {cup.facet + 1}"
    :carbon => "swallowed by carbon"
    :corners => "lost at a corner"
    :glint => "glanced off, and never went in"
  }
}

// This rounds down, so that light that's just too faint doesn't read as enough.
fn percent(brightness: Int) -> Text {
  whole = brightness * 100 / full_brightness
  if whole == 0 { "<1%" } else { "{whole}%" }
}
