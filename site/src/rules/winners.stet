// The wins that have earned a picture.
import json { Json }
import ./aim { Aim }
import ./puzzle { Puzzle }

pub data Win { puzzle_id: Text, aim: Aim, time: Moment }
pub Win is Json

// A kept aim is traced again, so that one that doesn't solve its stone earns no picture.
fn Win.solves(self, puzzle: Puzzle) -> Bool {
  claim result == (@puzzle_id == puzzle.id and puzzle.is_solved_by(@aim))

  @puzzle_id == puzzle.id and puzzle.is_solved_by(@aim)
}

// The aim of a stone's picture. `old_aims` are that stone's from before wins had times, newest
// first.
pub fn pictured_aim(puzzle: Puzzle, wins: [Win], old_aims: [Aim]) -> Aim? {
  spec has_win = any win in wins { win.solves(puzzle) }

  // One good aim is enough for a picture, whatever else is kept beside it.
  claim (result is not none) == (has_win or any aim in old_aims { puzzle.is_solved_by(aim) })
  claim if result is some(aim) { puzzle.is_solved_by(aim) }

  // An old aim never replaces a newer picture.
  claim if has_win {
    any win in wins {
      win.solves(puzzle) and result == win.aim and every other in wins {
        if other.solves(puzzle) { other.time <= win.time }
      }
    }
  }

  claim every i, aim in old_aims {
    if not has_win and puzzle.is_solved_by(aim) {
      any newer in old_aims[..i + 1] { result == newer }
    }
  }

  if newest_win(puzzle, wins) is some(newest) { return newest.aim }
  old_aims.first_where(aim => puzzle.is_solved_by(aim))
}

fn newest_win(puzzle: Puzzle, wins: [Win]) -> Win? {
  wins.filter(win => win.solves(puzzle)).max_by(win => win.time)
}

// The win to add to the others, if the aim has earned one.
pub fn new_win(puzzle: Puzzle, wins: [Win], aim: Aim, now: Moment) -> Win? {
  claim (result is not none) == puzzle.is_solved_by(aim)
  claim if result is some(added) { added.puzzle_id == puzzle.id and added.aim == aim }

  // It's its stone's newest, even if the clock has been put back. Moments end in 18,000 years.
  claim if result is some(added) and added.time.micros() < 1 << 59 {
    every win in wins {
      if win.solves(puzzle) { win.time < added.time }
    }
  }

  if not puzzle.is_solved_by(aim) { return none }
  time = if newest_win(puzzle, wins) is some(last) { max(now, last.time + 1ms) } else { now }
  Win { puzzle_id: puzzle.id, aim, time }
}

// Whether one of this stone's wins can be thrown away.
pub fn Win.is_outdone(self, puzzle: Puzzle, wins: [Win]) -> Bool {
  // That never costs a player a picture, whether it's this stone's or another's.
  claim result
    == (@puzzle_id == puzzle.id and any win in wins { win.solves(puzzle) and win.time > @time })

  @puzzle_id == puzzle.id and newest_win(puzzle, wins) is some(newest) and newest.time > @time
}
