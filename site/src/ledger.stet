// A column for each of the seven colors, which shows where its light is. Pressing one follows it.
import ./game
import ./rules/outcome { Shares, shares }
import ./rules/spectrum { Color }

// A column holds all of its color's light from when a flash is fired, and none while one is aimed.
tested claim every color in Color.all {
  shown = shares_of(color)
  shown.moving + shown.caught + shown.escaped + shown.lost
    == (if game.phase == :aiming { 0 } else { 1000 })
}

pub view Ledger() {
  <section aria-labelledby="ledger-title">
    <h3 id="ledger-title" class="eyebrow">"Where the light is"</h3>
    <div class="gauges">
      for color in Color.all { <Gauge color={color}/> }
    </div>
    <p class="legend">
      <span><i class="moving"></i>"moving"</span>
      <span><i class="caught"></i>"caught"</span>
      <span><i class="escaped"></i>"gone"</span>
      <span><i class="lost"></i>"lost"</span>
    </p>
    <p class="account">
      if game.followed is some(color) {
        {account_of(color)}
      } else {
        "After a flash, press a color to follow it."
      }
    </p>
  </section>
}

view Gauge(color: Color) {
  live shown = shares_of(color)

  <button
    class="plain gauge {color.name}"
    aria-label="Follow {color.name}"
    aria-pressed={game.followed == color}
    disabled={game.phase == :aiming}
    on.click={game.toggle_followed(color)}
  >
    <span class="tube" style.color={color.paint}>
      <i class="lost" style.height="{percent(@shown.lost)}%"></i>
      <i class="escaped" style.height="{percent(@shown.escaped)}%"></i>
      <i class="moving" style.height="{percent(@shown.moving)}%"></i>
      <i class="caught" style.height="{percent(@shown.caught)}%"></i>
    </span>
    {color.label.first_bytes(1)}
  </button>
}

fn shares_of(color: Color) -> Shares {
  if game.phase != :aiming and game.fired is some(fired) {
    return shares(fired.beam(color), game.time)
  }

  Shares {}
}

fn percent(tenths: Int) -> F64 { F64(tenths) / 10.0 }

fn account_of(color: Color) -> Text {
  shown = shares_of(color)
  "{color.label}: {percent(shown.moving)}% moving, {percent(shown.caught)}% caught, "
    + "{percent(shown.escaped)}% gone off the bench, {percent(shown.lost)}% lost in the stone."
}
