// The solved stones, which are kept in the browser. Only the aim is saved, since the whole picture
// follows from it. The files in saving/ deal with the browser's storage.
import ./rules/aim { Aim }
import ./rules/puzzle { Puzzle }
import ./rules/puzzles { puzzles }
import ./rules/winners { is_picture_unsaved, new_forgetting, new_win, pictured_aim }
import ./saving/old_aims
import ./saving/records

// All that this tab knows of, whether or not they've been saved.
live wins = records.wins.all.values()
live forgettings = records.forgettings.all.values()

live pictured = Map.of(puzzles, puzzle => {
  (puzzle.id, pictured_aim(puzzle, @wins, old_aims.of(puzzle), @forgettings))
})

pub live solved = puzzles.filter(it => winning_aim(it) is not none)

// The stones whose wins are overdue, and those whose forgettings are.
pub live unsaved = puzzles.filter(puzzle => {
  is_picture_unsaved(puzzle, records.win_backlog.overdue, records.win_backlog.on_disk, @forgettings)
})

pub live may_come_back = puzzles.filter(puzzle => {
  not @solved.has(puzzle)
    and records.forgetting_backlog.overdue.any(it => it.puzzle_id == puzzle.id)
})

pub fn winning_aim(chosen: Puzzle) -> Aim? { try @pictured.get(chosen.id) }

pub fn keep(chosen: Puzzle, winner: Aim) {
  earlier = @wins
  added = new_win(chosen, earlier, @forgettings, winner, Clock.now()) else return

  // Full storage still lets a record be removed, so one goes only once a newer is on disk.
  if records.wins.is_saved { records.remove_wins(it => it.is_outdone(chosen, earlier)) }
  records.add_win(added)
}

pub action forget(take chosen: Puzzle) {
  overlap if running

  added = new_forgetting(chosen, @wins, Clock.now())
  records.add_forgetting(added)

  // If the wins went any sooner, an old aim could come back in their place.
  await until records.forgettings.is_saved
  records.remove_wins(it => added.undoes(it))
}

// Looks from `start` to the last stone, and then from the first.
pub fn first_unsolved(start: Int) -> Int? {
  List
    .filled_by(puzzles.size, i => (start + i) % puzzles.size)
    .first_where(i => not @solved.has(puzzles[i]))
}
