// A solved stone's picture at full size, to look at or to save.
import browser
import icons { Icon }
import widgets/dialog
import ./collection
import ./drawing/picture { Picture }
import ./game
import ./warnings { UnsavedWarning }
import ./words { angle_words }

pub view Showcase() {
  winner = collection.winning_aim(game.puzzle) else return

  <div class="row">
    <button on.click={game.show_picture(true)}><Icon name={icons.image}/>"See its picture"</button>
    if not game.is_showing_picture { <NextStone/> }
  </div>
  if game.is_showing_picture {
    <dialog.Dialog class="showcase" aria-label="Your picture" on.close={game.show_picture(false)}>
      <Picture number={0} puzzle={game.puzzle} aim={winner}/>
      <h2>"{game.puzzle.name}, solved"</h2>
      <p>
        "One flash, in by facet {winner.facet(game.puzzle.stone) + 1} at {angle_words(winner)}."
        if collection.first_unsolved(0) is none { " Your collection is complete." }
      </p>
      if collection.unsaved.has(game.puzzle) { <UnsavedWarning puzzles={[game.puzzle]}/> }
      <div class="row">
        <button class="ghost" on.click={game.show_picture(false)}>"Close"</button>
        <button on.click={download()}><Icon name={icons.download}/>"Save"</button>
        <NextStone autofocus/>
        <button class="ghost forget" on.click={ask_to_forget()}>"Forget"</button>
      </div>
    </dialog.Dialog>
  }
}

view NextStone(...button) {
  next = collection.first_unsolved(game.position) else return

  <button class="primary" on.click={game.choose(next)} ...>
    "Next stone"<Icon name={icons.arrow_right}/>
  </button>
}

action ask_to_forget() {
  skip if running

  question = "Forget {game.puzzle.name}'s picture?"
  if await dialog.confirm(question, accept: "Forget it", decline: "Keep it", is_destructive: true) {
    collection.forget(game.puzzle)
    game.start_afresh()

    // The button that opened the picture may have gone with it.
    Window.focus("stone-name")
  }
}

// Another tab can forget the open picture. Left open, the stone's next would show before its time.
task close_forgotten_picture {
  run while game.is_showing_picture and not collection.solved.has(game.puzzle)

  ask_to_forget.stop()
  game.show_picture(false)
}

fn download() {
  drawing = document.get_element_by_id("picture-0") else panic("the picture isn't showing")
  Files.download(
    File([XMLSerializer().serialize_to_string(drawing)], "one-flash-{game.puzzle.id}.svg")
  )
}
