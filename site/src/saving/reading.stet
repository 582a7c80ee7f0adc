// Whether the saved pictures have been read.
import storage
import ./backlog { patience }
import ./old_aims
import ./records { wins_name }

live is_loading = records.wins.is_loading or records.forgettings.is_loading

live is_refused =
  records.wins.is_unavailable or records.forgettings.is_unavailable or old_aims.are_refused

// Whether a read after the first is overdue.
var is_slow = false

pub live is_incomplete = @is_loading or @is_slow or @is_refused

// A browser that never answers mustn't stop anyone from playing. The page isn't drawn until this
// returns, so a first read is warned of only once it's overdue.
pub fn wait_for_first_read() {
  await race(() => await until not @is_loading, () => await sleep(patience))
}

// The wins are read again when another tab saves one, and nothing says if that hangs. So a read of
// our own is queued behind it, and timed.
live other_tabs = storage.watch("{wins_name}/", on.outside_change: read_behind())

action read_behind() {
  restart if running

  await next_draw()
  _ = await Storage.get_file(wins_name)
  @is_slow = false
}

task time_reading {
  run while read_behind.running

  await sleep(patience)
  @is_slow = true
}
