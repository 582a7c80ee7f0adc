// The wins that have earned a picture, and the forgettings that take one away.
import json { Json }
import ./aim { Aim }
import ./puzzle { Puzzle }

pub data Win { puzzle_id: Text, aim: Aim, time: Moment }
pub Win is Json

// Removing a stone's wins can't forget it, since an old aim would show, and another tab may yet
// save an earlier win. So a forgetting is kept too, and undoes all that came before it.
pub data Forgetting { puzzle_id: Text, time: Moment }
pub Forgetting is Json

pub fn Forgetting.undoes(self, win: Win) -> Bool {
  claim result == not is_standing(win, [self])

  win.puzzle_id == @puzzle_id and win.time <= @time
}

// A kept aim is traced again, so that one that doesn't solve its stone earns no picture.
fn Win.solves(self, puzzle: Puzzle) -> Bool {
  claim result == (@puzzle_id == puzzle.id and puzzle.is_solved_by(@aim))

  @puzzle_id == puzzle.id and puzzle.is_solved_by(@aim)
}

// The aim of a stone's picture. `old_aims` are that stone's from before wins had times, newest
// first, so they're older than any forgetting.
pub fn pictured_aim(
  puzzle: Puzzle,
  wins: [Win],
  old_aims: [Aim],
  forgettings: [Forgetting],
) -> Aim? {
  spec has_win = any win in wins { win.solves(puzzle) and is_standing(win, forgettings) }
  spec was_forgotten = any it in forgettings { it.puzzle_id == puzzle.id }
  spec has_old_aim = not was_forgotten and any aim in old_aims { puzzle.is_solved_by(aim) }

  // One good aim that hasn't been forgotten is enough for a picture, whatever is kept beside it.
  claim (result is not none) == (has_win or has_old_aim)
  claim if result is some(aim) { puzzle.is_solved_by(aim) }

  // A forgotten picture never comes back. Only a win since then can give the stone another.
  claim every it in forgettings {
    if it.puzzle_id == puzzle.id and result is some(aim) {
      any win in wins {
        win.puzzle_id == puzzle.id and win.aim == aim and win.time > it.time
      }
    }
  }

  // An old aim never replaces a newer picture.
  claim if has_win {
    any win in wins {
      win.solves(puzzle) and result == win.aim and every other in wins {
        if other.solves(puzzle) { other.time <= win.time }
      }
    }
  }

  claim every i, aim in old_aims {
    if not has_win and not was_forgotten and puzzle.is_solved_by(aim) {
      any newer in old_aims[..i + 1] { result == newer }
    }
  }

  if newest_win(puzzle, wins) is some(newest) and not forgettings.any(it => it.undoes(newest)) {
    return newest.aim
  }

  if forgettings.any(it => it.puzzle_id == puzzle.id) { return none }
  old_aims.first_where(aim => puzzle.is_solved_by(aim))
}

spec fn is_standing(win: Win, forgettings: [Forgetting]) -> Bool {
  every it in forgettings { it.puzzle_id != win.puzzle_id or it.time < win.time }
}

fn newest_win(puzzle: Puzzle, wins: [Win]) -> Win? {
  wins.filter(win => win.solves(puzzle)).max_by(win => win.time)
}

// The win to add to the others, if the aim has earned one.
pub fn new_win(
  puzzle: Puzzle,
  wins: [Win],
  forgettings: [Forgetting],
  aim: Aim,
  now: Moment,
) -> Win? {
  claim (result is not none) == puzzle.is_solved_by(aim)
  claim if result is some(added) { added.puzzle_id == puzzle.id and added.aim == aim }

  // It's its stone's newest, even if the clock has been put back. Moments end in 18,000 years.
  claim if result is some(added) and added.time.micros() < 1 << 59 {
    is_standing(added, forgettings) and every win in wins {
      if win.solves(puzzle) { win.time < added.time }
    }
  }

  if not puzzle.is_solved_by(aim) { return none }
  var time = if newest_win(puzzle, wins) is some(last) { max(now, last.time + 1ms) } else { now }
  if forgettings.filter(it => it.puzzle_id == puzzle.id).max_by(it => it.time) is some(last) {
    time = max(time, last.time + 1ms)
  }

  Win { puzzle_id: puzzle.id, aim, time }
}

pub fn new_forgetting(puzzle: Puzzle, wins: [Win], now: Moment) -> Forgetting {
  claim result.puzzle_id == puzzle.id

  // It undoes all of its stone's wins, even if the clock has been put back, and reaches no further.
  claim result.time >= now and every win in wins {
    if win.solves(puzzle) { result.undoes(win) }
  }

  claim result.time == now or any win in wins { win.solves(puzzle) and win.time == result.time }

  Forgetting { puzzle_id: puzzle.id, time: max(now, newest_win(puzzle, wins)?.time else now) }
}

// Whether one of this stone's wins can be thrown away.
pub fn Win.is_outdone(self, puzzle: Puzzle, wins: [Win]) -> Bool {
  // That never costs a player a picture, whether it's this stone's or another's.
  claim result
    == (@puzzle_id == puzzle.id and any win in wins { win.solves(puzzle) and win.time > @time })

  @puzzle_id == puzzle.id and newest_win(puzzle, wins) is some(newest) and newest.time > @time
}

// Whether to warn that a stone's picture isn't saved. `overdue` are the wins that should be on disk
// by now, and aren't.
pub fn is_picture_unsaved(
  puzzle: Puzzle,
  overdue: [Win],
  on_disk: [Win],
  forgettings: [Forgetting],
) -> Bool {
  claim result == any late in overdue {
    late.solves(puzzle) and is_standing(late, forgettings) and every win in on_disk {
      if win.solves(puzzle) { win.time <= late.time }
    }
  }

  // Unless there's a warning, a stone that an overdue win solved is still solved after a reload.
  claim if not result and pictured_aim(puzzle, overdue, [], forgettings) is not none {
    pictured_aim(puzzle, on_disk, [], forgettings) is not none
  }

  late = newest_win(puzzle, overdue) else return false
  not late.is_outdone(puzzle, on_disk) and not forgettings.any(it => it.undoes(late))
}
