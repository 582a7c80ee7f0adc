// The solved stones, which are kept in the browser. Only the aim is saved, since the whole picture
// follows from it.
import json { Json }
import storage
import ./rules/aim { Aim }
import ./rules/rescue { good_aims_in }
import ./rules/puzzle { Puzzle }
import ./rules/puzzles { puzzles }
import ./rules/winners { has_winner, keep_if_winner }

data Collection { aims: Map<Text, Aim> = Map() }
Collection is Json

fn read_collection(text: Str) -> Collection? {
  json.decode_saved<Collection>(text) catch _ { Collection { aims: good_aims_in(text) } }
}

live saved = storage.slot("one-flash", Collection {}, from_text: read_collection)

// Earlier versions of the page moved a damaged collection here at the next win.
live set_aside = storage.slot("one-flash.unread", Collection {}, from_text: read_collection)

pub live solved = puzzles.filter(it => winning_aim(it) is not none)

pub fn winning_aim(chosen: Puzzle) -> Aim? {
  newest = try [@saved.value, @set_aside.value].first_where(it => has_winner(it.aims, chosen))
  newest.aims.get(chosen.id)
}

pub fn keep(chosen: Puzzle, winner: Aim) {
  @saved.change(it => keep_if_winner(edit it.aims, chosen, winner))
}

// Looks from `start` to the last stone, and then from the first.
pub fn first_unsolved(start: Int) -> Int? {
  List
    .filled_by(puzzles.size, i => (start + i) % puzzles.size)
    .first_where(i => not @solved.has(puzzles[i]))
}
