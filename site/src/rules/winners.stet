// The aims that have earned a picture, by their stones' ids.
import ./aim { Aim }
import ./puzzle { Puzzle }

// A kept aim is traced again, so that one that doesn't solve its stone earns no picture.
pub fn has_winner(aims: Map<Text, Aim>, puzzle: Puzzle) -> Bool {
  claim result == any id, kept in aims { id == puzzle.id and puzzle.is_solved_by(kept) }

  aims.get(puzzle.id) is some(kept) and puzzle.is_solved_by(kept)
}

pub fn keep_if_winner(edit aims: Map<Text, Aim>, puzzle: Puzzle, aim: Aim) {
  claim if puzzle.is_solved_by(aim) {
    aims.get(puzzle.id) == aim
  } else {
    identical(aims, old aims)
  }

  // No flash costs a player a picture, whether it's this stone's or another's.
  claim if has_winner(old aims, puzzle) { has_winner(aims, puzzle) }
  claim every id, kept in old aims { id == puzzle.id or aims.get(id) == kept }

  if puzzle.is_solved_by(aim) { aims[puzzle.id] = aim }
}
