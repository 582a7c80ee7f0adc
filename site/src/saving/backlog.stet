// The changes that are on their way to the disk, and which of them are late.
import json { Json }
import storage

// How long the browser's storage may take, to save or to read, before the player is told.
pub const patience = 3s

// A change is overdue once the browser has refused it, or has been slow to save it.
data Pending<T> { change: T, is_overdue: Bool = false }

// Saves changes to `store`, and follows each until it's known to be on disk. The store speaks only
// for all its records at once. Given its name as `look_under`, this also looks for each one there.
pub helper backlog<T: Json + Copy + Owned>(store: storage.records<T>, look_under: Str? = none) {
  var pending = Map<Text, Pending<T>>()

  // This goes up whenever a change becomes overdue, and never down.
  pub var times_overdue = 0

  pub live overdue = @pending.values().filter(it => it.is_overdue).map(it => it.change)
  pub live on_disk = store.all.filter((key, _) => not @pending.has(key)).values()

  pub action save(take key: Text, take change: T) {
    overlap if running

    store.set(key, change)
    @pending[key] = Pending { change }
    time_save(key)
    if look_under is some(name) { await drop_those_found(name) }

    // allow(old-parameter): `store` is always the same instance, and this sees its vars change.
    await until @pending.is_empty() or store.has_failed
    mark_overdue(key)
  }

  pub fn retry_overdue() {
    for key, it in @pending {
      if it.is_overdue { store.set(key, it.change) }
    }
  }

  action time_save(take key: Text) {
    overlap if running

    await sleep(patience)
    mark_overdue(key)
  }

  // `has_failed` stays true while a save is tried again, so it can blame one that's about to work.
  // The disk answers only after the save before it.
  fn drop_those_found(name: Str) {
    await next_draw()
    for key in @pending.keys() {
      if await Storage.get_file("{name}/{key}") is :found(_) { _ = @pending.swap_remove(key) }
    }
  }

  fn mark_overdue(key: Str) {
    edit late = @pending.get(key) else return
    if late.is_overdue { return }
    late.is_overdue = true
    @times_overdue += 1
  }

  task clear_when_saved {
    run while store.is_saved

    @pending.clear()
  }
}
