// The sliders and buttons beside the bench.
import icons { Icon }
import ./game
import ./rules/aim { max_tilt, spot_count }
import ./words { angle_words, entry_words }

const timeline_steps = 500

pub view Controls() {
  live stone = game.puzzle.stone

  <section class="controls" aria-label="Aim">
    <Dial
      label="Entry"
      reading={entry_words(game.aim, @stone)}
      setting={game.aim.spot}
      low={0}
      high={spot_count(@stone) - 1}
      on.set={game.nudge(spots: value - game.aim.spot)}
    />
    <Dial
      label="Angle"
      reading={angle_words(game.aim)}
      setting={game.aim.tilt}
      low={-max_tilt}
      high={max_tilt}
      on.set={game.nudge(tilt: value - game.aim.tilt)}
    />
    <button id="flash" class="fire primary" on.click={game.fire()}>
      <Icon name={icons.zap}/>"Flash"
    </button>
    <Timeline/>
  </section>
}

view Timeline() {
  live is_aiming = game.phase == :aiming

  <div class="timeline">
    "Time"
    <input
      type="range"
      aria-label="Time"
      max={timeline_steps}
      disabled={@is_aiming}
      value={if @is_aiming { 0 } else { game.time * timeline_steps / game.end }}
      on.input={game.stop_at((game.end * value).ceil_div(timeline_steps))}
    />
    <button
      class="icon ghost"
      aria-label="Skip to the end"
      disabled={@is_aiming}
      on.click={game.finish()}
    >
      <Icon name={icons.skip_forward}/>
    </button>
  </div>
}

// A slider, with a button at each end for single steps.
pub view Dial(label: Str, reading: Str, setting: Int, low: Int, high: Int, on.set: Int) {
  <div class="dial">
    <p>{label}<span class="reading">{reading}</span></p>
    <button class="icon ghost" aria-label="{label} back a step" on.click={on.set(setting - 1)}>
      <Icon name={icons.minus}/>
    </button>
    <input
      type="range"
      aria-label={label}
      aria-valuetext={reading}
      min={low}
      max={high}
      value={setting}
      on.input={on.set(value)}
    />
    <button class="icon ghost" aria-label="{label} on a step" on.click={on.set(setting + 1)}>
      <Icon name={icons.plus}/>
    </button>
  </div>
}
