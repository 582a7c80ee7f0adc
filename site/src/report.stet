// What the latest flash did for each target. Pressing one looks back from it.
import ./game
import ./looking
import ./rules/outcome { tally, verdict }
import ./rules/sinks { Sink }
import ./rules/spectrum { full_brightness }
import ./rules/target { Target, needed_brightness }
import ./tries { BestTry }

pub view Report() {
  <section aria-label="Cups">
    <div><p class="eyebrow" role="status">{headline()}</p><BestTry/></div>
    <ul>
      for target in game.puzzle.targets { <CupLine target={target}/> }
    </ul>
  </section>
}

view CupLine(target: Target) {
  <li class="verdict">
    <button
      id="cup-{target.color.name}"
      class="plain"
      aria-label="Look back from {target.color.name}"
      aria-describedby="news-{target.color.name}"
      aria-pressed={looking.cup == target}
      on.click={looking.toggle(target)}
    >
      <i style.background-color={target.color.paint}></i>
      <b>{target.color.label}</b>
      <span id="news-{target.color.name}">{news_of(target)}</span>
    </button>
  </li>
}

fn headline() -> Text {
  if game.phase == :aiming and game.has_ended { return "Your last flash" }
  "{game.lit.size} of {game.puzzle.targets.size} cups lit"
}

fn news_of(target: Target) -> Text {
  waiting = "must leave by facet {target.facet + 1}"
  fired = game.fired else return waiting
  if game.phase == :aiming and not game.has_ended { return waiting }

  caught = tally(fired.beam(target.color), game.time).caught
  if caught < needed_brightness and not game.has_ended { return waiting }
  match verdict(fired, target) {
    :lit => "lit, with {percent(caught)} of its light"
    :wide(degrees) => "right facet, but {max(degrees, 0.1).to_fixed(1)}° wide"
    :faint => "too faint: {percent(caught)}, and needs {percent(needed_brightness)}"
    :wrong_facet => "came from the wrong facet"
    :scattered(left) => "{percent(left)} left by facet {target.facet + 1}, but scattered"
    :glanced => "only glanced off the outside"
    :trapped => "too shallow to escape facet {target.facet + 1}"
    :astray(sink, brightness) => "{percent(brightness)} {words_for(sink, target)}"
  }
}

fn words_for(sink: Sink, target: Target) -> Text {
  match sink {
    :facet(other) => "left by facet {other + 1}, not {target.facet + 1}"
    :carbon => "swallowed by carbon"
    :corners => "lost at a corner"
    :glint => "glanced off, and never went in"
  }
}

// This rounds down, so that light that's just too faint doesn't read as enough.
fn percent(brightness: Int) -> Text {
  whole = brightness * 100 / full_brightness
  if whole == 0 { "<1%" } else { "{whole}%" }
}
