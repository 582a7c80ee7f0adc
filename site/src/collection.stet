// The solved stones, which are kept in the browser. Only the aim is saved, since the whole picture
// follows from it.
import ./rules/aim { Aim }
import ./rules/puzzle { Puzzle }
import ./rules/puzzles { puzzles }
import ./rules/winners {
  Forgetting, Win, is_picture_unsaved, new_forgetting, new_win, pictured_aim,
}
import ./saving/old_aims
import ./saving/records { key_of, patience, wins_name }

// This tab's wins that aren't yet known to be on disk, by key. One is overdue once the browser has
// refused it, or is slow to save it.
data Pending { win: Win, is_overdue: Bool = false }

var pending = Map<Text, Pending>()

// This tab's forgettings that the browser has refused, or is slow to save.
var in_doubt: List<Forgetting> = []

pub live solved = puzzles.filter(it => winning_aim(it) is not none)

live overdue = @pending.values().filter(it => it.is_overdue).map(it => it.win)
live on_disk = records.wins.all.filter((key, _) => not @pending.has(key)).values()

pub live unsaved = puzzles.filter(puzzle => {
  is_picture_unsaved(puzzle, @overdue, @on_disk, records.forgettings.all.values())
})

pub live may_come_back = puzzles.filter(puzzle => {
  not @solved.has(puzzle) and @in_doubt.any(it => it.puzzle_id == puzzle.id)
})

live pictured = Map.of(puzzles, puzzle => {
  (
    puzzle.id,
    pictured_aim(
      puzzle,
      records.wins.all.values(),
      old_aims.of(puzzle),
      records.forgettings.all.values(),
    ),
  )
})

pub fn winning_aim(chosen: Puzzle) -> Aim? { try @pictured.get(chosen.id) }

pub fn keep(chosen: Puzzle, winner: Aim) {
  wins = records.wins.all.values()
  added = new_win(chosen, wins, records.forgettings.all.values(), winner, Clock.now()) else return

  // Full storage still lets a record be removed, so one goes only once a newer is on disk.
  if records.wins.is_saved {
    for key, win in copy records.wins.all {
      if win.is_outdone(chosen, wins) { records.wins.remove(key) }
    }
  }

  save_win(added)

  // That tries any unsaved win again, which mustn't outlast the forgetting that undid it.
  for forgetting in @in_doubt { save(forgetting) }
}

action save_win(take win: Win) {
  overlap if running

  key = key_of(win.puzzle_id, win.time)
  records.wins.set(key, win)
  @pending[key] = Pending { win }
  time_save(key)
  await wait_for_outcome()
  mark_overdue(key)
}

action time_save(take key: Text) {
  overlap if running

  await sleep(patience)
  mark_overdue(key)
}

fn mark_overdue(key: Str) {
  edit late = @pending.get(key) else return
  if late.is_overdue { return }
  late.is_overdue = true

  // Only a stone's first picture opens by itself, and the page's warning may be off the screen.
  Window.scroll_into_view("unsaved")
}

// `wins` speaks for all its records at once, and `has_failed` stays true while a save is tried
// again. So this looks for each win on the disk, which answers only after the save before it.
fn wait_for_outcome() {
  await next_draw()
  for key in @pending.keys() {
    if await Storage.get_file("{wins_name}/{key}") is :found(_) { _ = @pending.swap_remove(key) }
  }

  await until @pending.is_empty() or records.wins.has_failed
}

task clear_pending {
  run while records.wins.is_saved

  @pending.clear()
}

pub action forget(take chosen: Puzzle) {
  overlap if running

  added = new_forgetting(chosen, records.wins.all.values(), Clock.now())
  save(added)
  await race(
    () => await until records.forgettings.is_saved or records.forgettings.has_failed,
    () => await sleep(patience),
  )
  if not records.forgettings.is_saved {
    @in_doubt.push(added)
    await until records.forgettings.is_saved
    @in_doubt.retain(it => it != added)
  }

  // If the wins went any sooner, an old aim could come back in their place.
  for key, win in copy records.wins.all {
    if added.undoes(win) { records.wins.remove(key) }
  }
}

fn save(forgetting: Forgetting) {
  records.forgettings.set(key_of(forgetting.puzzle_id, forgetting.time), forgetting)
}

// Looks from `start` to the last stone, and then from the first.
pub fn first_unsolved(start: Int) -> Int? {
  List
    .filled_by(puzzles.size, i => (start + i) % puzzles.size)
    .first_where(i => not @solved.has(puzzles[i]))
}
