// A column for each of the seven colors, which shows where its light is. Pressing one follows it.
import ./game
import ./rules/outcome { Tally, tally }
import ./rules/spectrum { Color, full_brightness }

pub view Ledger() {
  <section aria-labelledby="ledger-title">
    <h3 id="ledger-title" class="eyebrow">"Where the light is"</h3>
    <div class="gauges">
      for color in Color.all { <Gauge color={color}/> }
    </div>
    <p class="legend">
      <span><i class="moving"></i>"moving"</span>
      <span><i class="caught"></i>"caught"</span>
      <span><i class="escaped"></i>"gone"</span>
      <span><i class="lost"></i>"lost"</span>
    </p>
    <p class="account">
      if game.followed is some(color) {
        {account_of(color)}
      } else {
        "After a flash, press a color to follow it."
      }
    </p>
  </section>
}

view Gauge(color: Color) {
  live sums = tally_of(color)

  <button
    class="plain gauge {color.name}"
    aria-label="Follow {color.name}"
    aria-pressed={game.followed == color}
    disabled={game.phase == :aiming}
    on.click={game.toggle_followed(color)}
  >
    <span class="tube" style.color={color.paint}>
      <i class="lost" style.height="{share(@sums.lost)}%"></i>
      <i class="escaped" style.height="{share(@sums.escaped)}%"></i>
      <i class="moving" style.height="{share(@sums.moving)}%"></i>
      <i class="caught" style.height="{share(@sums.caught)}%"></i>
    </span>
    {color.label.first_bytes(1)}
  </button>
}

fn tally_of(color: Color) -> Tally {
  if game.phase != :aiming and game.fired is some(fired) {
    return tally(fired.beam(color), game.time)
  }

  Tally { moving: full_brightness }
}

fn share(brightness: Int) -> F64 { (F64(brightness) * 100.0 / F64(full_brightness)).round_to(1) }

fn account_of(color: Color) -> Text {
  sums = tally_of(color)
  "{color.label}: {share(sums.moving)}% moving, {share(sums.caught)}% caught, "
    + "{share(sums.escaped)}% gone off the bench, {share(sums.lost)}% lost in the stone."
}
