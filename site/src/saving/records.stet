// The two kinds of record in the browser's IndexedDB.
import storage
import ../rules/winners { Forgetting, Win }
import ./backlog { backlog }

pub const wins_name = "one-flash-wins"

// Each has the records that this tab has read, and its own changes too, saved or not.
pub live wins = storage.records<Win>(wins_name, shows_notice: false)
pub live forgettings = storage.records<Forgetting>("one-flash-forgettings", shows_notice: false)

// A win stops being overdue once it's found on disk, and a forgetting once all of them are saved.
pub live win_backlog = backlog(@wins, look_under: wins_name)
pub live forgetting_backlog = backlog(@forgettings)

pub fn add_win(win: Win) {
  @win_backlog.save(key_of(win.puzzle_id, win.time), win)

  // That tries any unsaved win again, which mustn't outlast the forgetting that undid it.
  @forgetting_backlog.retry_overdue()
}

pub fn add_forgetting(forgetting: Forgetting) {
  @forgetting_backlog.save(key_of(forgetting.puzzle_id, forgetting.time), forgetting)
}

pub fn remove_wins(is_unwanted: fn(Win) -> Bool) {
  for key, win in copy @wins.all {
    if is_unwanted(win) { @wins.remove(key) }
  }
}

// Each change has a key of its own. A save that fails is tried again with the tab's next, and under
// its stone's key it would then overwrite any newer change from another tab.
fn key_of(puzzle_id: Str, time: Moment) -> Text { "{puzzle_id}-{time.ms()}" }
