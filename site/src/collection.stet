// The solved stones, which are kept in the browser. Only the aim is saved, since the whole picture
// follows from it.
import json { Json }
import storage
import ./rules/aim { Aim }
import ./rules/puzzle { Puzzle }
import ./rules/puzzles { puzzles }
import ./rules/winners { has_winner, keep_if_winner }

data Collection { aims: Map<Text, Aim> = Map() }
Collection is Json

live saved = storage.slot("one-flash", Collection {})

pub live solved = puzzles.filter(it => has_winner(@saved.value.aims, it))

pub fn winning_aim(chosen: Puzzle) -> Aim? {
  if @solved.has(chosen) { @saved.value.aims.get(chosen.id) } else { none }
}

pub fn keep(chosen: Puzzle, winner: Aim) {
  @saved.change(it => keep_if_winner(edit it.aims, chosen, winner))
}

// Looks from `start` to the last stone, and then from the first.
pub fn first_unsolved(start: Int) -> Int? {
  List
    .filled_by(puzzles.size, i => (start + i) % puzzles.size)
    .first_where(i => not @solved.has(puzzles[i]))
}
