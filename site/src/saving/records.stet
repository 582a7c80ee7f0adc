// The two kinds of record in the browser's IndexedDB. `all` has what this tab has read, and also
// its own changes, whether or not they've reached the disk.
import storage
import ../rules/winners { Forgetting, Win }

pub const wins_name = "one-flash-wins"

// How long the browser's storage may take, to read or to save, before the player is told.
pub const patience = 3s

pub live wins = storage.records<Win>(wins_name, shows_notice: false)
pub live forgettings = storage.records<Forgetting>("one-flash-forgettings", shows_notice: false)

// Each change has a key of its own. A save that fails is tried again with the tab's next, and under
// its stone's key it would then overwrite any newer change from another tab.
pub fn key_of(puzzle_id: Str, time: Moment) -> Text { "{puzzle_id}-{time.ms()}" }
