// The slider for looking back from a cup, and the leads that it finds.
import ./controls { Dial }
import ./game
import ./looking
import ./rules/aim { Aim, spots_per_facet }
import ./tries
import ./words { aim_words, entry_words }

pub view LookBack() {
  if looking.look is some(look) {
    <section
      id="look-back"
      aria-label="Looking back from {look.cup.color.name}"
      style.border-color={look.cup.color.paint}
      // Escape takes this section away, so the focus goes back to the cup's line in the list.
      on.keydown.escape={Window.focus("cup-{look.cup.color.name}")}
    >
      <Dial
        label="Look at"
        reading={entry_words(look.place(), game.puzzle.stone)}
        setting={look.spot}
        low={0}
        high={spots_per_facet - 1}
        on.set={looking.move_spot(value)}
      />
      <div class="leads" role="group" aria-label="Leads" aria-live="polite">
        for i, lead in looking.leads key i { <LeadButton aim={lead.aim}/> }
        if looking.leads.is_empty() { <p>"No way in from here"</p> }
      </div>
    </section>
  } else {
    <p class="invitation">"Press a cup to look back from it."</p>
  }
}

view LeadButton(aim: Aim) {
  <button class="lead" aria-current={aim == game.aim} on.click={game.set_aim(aim)}>
    <span>{aim_words(aim, game.puzzle.stone)}</span>
    if tries.score_at(aim) is some(score) { " " <small>{score}</small> }
  </button>
}
