// Hints, each of which gives away a little more of one answer.
import icons { Icon }
import ./game
import ./rules/puzzle { Hint }
import ./words { aim_words, entry_words }

var taken = Map<Text, Int>()

live count = @taken.get(game.puzzle.id) else 0
pub live latest: Hint? = Hint.all.get(@count - 1)

pub fn clear() { _ = @taken.swap_remove(game.puzzle.id) }

pub view Hints() {
  <div>
    <button
      class="small"
      disabled={@count == Hint.all.size}
      on.click={@taken[game.puzzle.id] = @count + 1}
    >
      <Icon name={icons.lightbulb}/>
      "Hint"
    </button>
    <p class="hint" role="status">
      if @latest is some(hint) { {words_of(hint)} }
    </p>
  </div>
}

fn words_of(hint: Hint) -> Text {
  answer = game.puzzle.answer
  facet = answer.facet(game.puzzle.stone) + 1
  match hint {
    :facet => "Try going in by facet {facet}."
    :spot => "Try {entry_words(answer, game.puzzle.stone)}."
    :angle => "Try {aim_words(answer, game.puzzle.stone)}."
  }
}
