// The aims that earlier versions of the page saved, in localStorage.
import json { Json }
import storage
import ../rules/aim { Aim }
import ../rules/puzzle { Puzzle }
import ../rules/rescue { good_aims_in }
import ./records

// Those versions kept every aim in one text, and set it aside if it was damaged. Both texts are
// only ever read.
data Collection { aims: Map<Text, Aim> = Map() }
Collection is Json

live latest = storage.slot("one-flash", Collection {}, from_text: read_collection)
live set_aside = storage.slot("one-flash.unread", Collection {}, from_text: read_collection)

// Damage can leave text that still reads as a collection, but with aims missing.
fn read_collection(text: Str) -> Collection? {
  var found = json.decode_saved<Collection>(text) catch _ { Collection {} }
  for id, aim in good_aims_in(text) { found.aims[id] = aim }
  found
}

// Old aims still show when the records can't be read, so the ids of the stones that have ever been
// forgotten are copied to beside them. If a crash or another tab loses one, it's copied again.
data StruckOut { ids: List<Text> = [] }
StruckOut is Json

live struck_out = storage.slot("one-flash.forgotten", StruckOut {}, shows_notice: false)

task strike_out_forgotten {
  restart on records.forgettings.all, @struck_out.value

  for id in records.forgettings.all.values().map(it => it.puzzle_id) {
    if not @struck_out.value.ids.has(id) { @struck_out.change(it => it.ids.push(id)) }
  }
}

// A slot that's refused reads as empty. Removing a key fails only then, and not if storage is full.
pub var are_refused = not Storage.set(:local, "one-flash.unused", none)

// A stone's old aims, newest first.
pub fn of(puzzle: Puzzle) -> List<Aim> {
  if @struck_out.value.ids.has(puzzle.id) { return [] }
  [@latest.value, @set_aside.value].filter_map(it => it.aims.get(puzzle.id))
}
