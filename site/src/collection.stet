// The solved stones, which are kept in the browser. Only the aim is saved, since the whole picture
// follows from it.
import json { Json }
import storage
import ./rules/aim { Aim }
import ./rules/puzzle { Puzzle }
import ./rules/puzzles { puzzles }
import ./rules/rescue { good_aims_in }
import ./rules/winners {
  Forgetting, Win, is_picture_unsaved, new_forgetting, new_win, pictured_aim,
}

const wins_name = "one-flash-wins"

// How long the browser's storage may take before the player is told.
const patience = 3s

// Each win has a key of its own. A save that fails is tried again with the tab's next, and under
// its stone's key it would then overwrite any newer win from another tab.
live saved = storage.records<Win>(wins_name, shows_notice: false)
live forgettings = storage.records<Forgetting>("one-flash-forgettings", shows_notice: false)

// This tab's wins that aren't yet known to be on disk, by key. One is overdue once the browser has
// refused it, or is slow to save it.
data Pending { win: Win, is_overdue: Bool = false }

var pending = Map<Text, Pending>()

// This tab's forgettings that the browser has refused, or is slow to save.
var in_doubt: List<Forgetting> = []

// Earlier versions of the page kept every aim in one text, and set it aside if it was damaged. Both
// texts are only ever read.
data Collection { aims: Map<Text, Aim> = Map() }
Collection is Json

live old_text = storage.slot("one-flash", Collection {}, from_text: read_collection)
live set_aside = storage.slot("one-flash.unread", Collection {}, from_text: read_collection)

// Old aims still show when the records can't be read, so the ids of the stones that have ever been
// forgotten are copied to beside them. If a crash or another tab loses one, it's copied again.
data StruckOut { ids: List<Text> = [] }
StruckOut is Json

live struck_out = storage.slot("one-flash.forgotten", StruckOut {}, shows_notice: false)

task strike_out_old_aims {
  restart on @forgettings.all, @struck_out.value

  for id in @forgettings.all.values().map(it => it.puzzle_id) {
    if not @struck_out.value.ids.has(id) { @struck_out.change(it => it.ids.push(id)) }
  }
}

// Damage can leave text that still reads as a collection, but with aims missing.
fn read_collection(text: Str) -> Collection? {
  var found = json.decode_saved<Collection>(text) catch _ { Collection {} }
  for id, aim in good_aims_in(text) { found.aims[id] = aim }
  found
}

// A slot that's refused reads as empty. Removing a key fails only then, and not if storage is full.
var are_old_aims_refused = not Storage.set(:local, "one-flash.unused", none)

// `saved` reads again when another tab wins, and doesn't say if that hangs. So a read of our own is
// queued behind it, and timed.
var is_reading_slow = false
live other_tabs = storage.watch("{wins_name}/", on.outside_change: read_behind())

action read_behind() {
  restart if running

  await next_draw()
  _ = await Storage.get_file(wins_name)
  @is_reading_slow = false
}

task time_reading {
  run while read_behind.running

  await sleep(patience)
  @is_reading_slow = true
}

live is_refused = @saved.is_unavailable or @forgettings.is_unavailable or @are_old_aims_refused

pub live is_loading = @saved.is_loading or @forgettings.is_loading
pub live is_unread = @is_loading or @is_reading_slow or @is_refused
pub live solved = puzzles.filter(it => winning_aim(it) is not none)

live overdue = @pending.values().filter(it => it.is_overdue).map(it => it.win)
live on_disk = @saved.all.filter((key, _) => not @pending.has(key)).values()

pub live unsaved = puzzles.filter(puzzle => {
  is_picture_unsaved(puzzle, @overdue, @on_disk, @forgettings.all.values())
})

pub live may_come_back = puzzles.filter(puzzle => {
  not @solved.has(puzzle) and @in_doubt.any(it => it.puzzle_id == puzzle.id)
})

live pictured = Map.of(puzzles, puzzle => {
  var old_aims = [@old_text.value, @set_aside.value].filter_map(it => it.aims.get(puzzle.id))
  if @struck_out.value.ids.has(puzzle.id) { old_aims.clear() }
  (puzzle.id, pictured_aim(puzzle, @saved.all.values(), old_aims, @forgettings.all.values()))
})

pub fn winning_aim(chosen: Puzzle) -> Aim? { try @pictured.get(chosen.id) }

pub fn keep(chosen: Puzzle, winner: Aim) {
  wins = @saved.all.values()
  added = new_win(chosen, wins, @forgettings.all.values(), winner, Clock.now()) else return

  // Full storage still lets a record be removed, so one goes only once a newer is on disk.
  if @saved.is_saved {
    for key, win in copy @saved.all {
      if win.is_outdone(chosen, wins) { @saved.remove(key) }
    }
  }

  save_win(added)

  // That tries any unsaved win again, which mustn't outlast the forgetting that undid it.
  for forgetting in @in_doubt { save(forgetting) }
}

action save_win(take win: Win) {
  overlap if running

  key = "{win.puzzle_id}-{win.time.ms()}"
  @saved.set(key, win)
  @pending[key] = Pending { win }
  time_save(key)
  await wait_for_outcome()
  mark_overdue(key)
}

action time_save(take key: Text) {
  overlap if running

  await sleep(patience)
  mark_overdue(key)
}

fn mark_overdue(key: Str) {
  edit late = @pending.get(key) else return
  if late.is_overdue { return }
  late.is_overdue = true

  // Only a stone's first picture opens by itself, and the page's warning may be off the screen.
  Window.scroll_into_view("unsaved")
}

// `saved` speaks for all its records at once, and `has_failed` stays true while a save is tried
// again. So this looks for each win on the disk, which answers only after the save before it.
fn wait_for_outcome() {
  await next_draw()
  for key in @pending.keys() {
    if await Storage.get_file("{wins_name}/{key}") is :found(_) { _ = @pending.swap_remove(key) }
  }

  await until @pending.is_empty() or @saved.has_failed
}

task clear_pending {
  run while @saved.is_saved

  @pending.clear()
}

pub action forget(take chosen: Puzzle) {
  overlap if running

  added = new_forgetting(chosen, @saved.all.values(), Clock.now())
  save(added)
  await race(
    () => await until @forgettings.is_saved or @forgettings.has_failed,
    () => await sleep(patience),
  )
  if not @forgettings.is_saved {
    @in_doubt.push(added)
    await until @forgettings.is_saved
    @in_doubt.retain(it => it != added)
  }

  // If the wins went any sooner, an old aim could come back in their place.
  for key, win in copy @saved.all {
    if added.undoes(win) { @saved.remove(key) }
  }
}

fn save(forgetting: Forgetting) {
  @forgettings.set("{forgetting.puzzle_id}-{forgetting.time.ms()}", forgetting)
}

// Looks from `start` to the last stone, and then from the first.
pub fn first_unsolved(start: Int) -> Int? {
  List
    .filled_by(puzzles.size, i => (start + i) % puzzles.size)
    .first_where(i => not @solved.has(puzzles[i]))
}
