// The tries at each stone, and the way back to the best.
import icons { Icon }
import ./game
import ./rules/aim { Aim }
import ./rules/tries { Try, best_of, cups_lit_at }

var by_stone = Map<Text, List<Try>>()

live at_this_stone: List<Try> = @by_stone.get(game.puzzle.id) else []

pub fn record(aim: Aim, cups_lit: Int) {
  @by_stone.get_or_insert(game.puzzle.id, []).push(Try { aim, cups_lit })
}

pub fn clear() { _ = @by_stone.swap_remove(game.puzzle.id) }

// How an aim did, if it has been tried.
pub fn score_at(aim: Aim) -> Text? { cups_lit_at(aim, @at_this_stone).map(score_words) }

pub view BestTry() {
  best = best_of(@at_this_stone) else return

  <button class="small" on.click={game.set_aim(best.aim)}>
    <Icon name={icons.undo_2}/>"Best try: {score_words(best.cups_lit)}"
  </button>
}

fn score_words(cups_lit: Int) -> Text { "lit {cups_lit} of {game.puzzle.cups.size}" }
