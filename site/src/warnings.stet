// What the page says when the browser's storage lets it down.
import ./collection
import ./rules/puzzle { Puzzle }
import ./saving/reading
import ./saving/records

// Only a stone's first picture opens by itself, and the page's warning may be off the screen.
task bring_unsaved_into_sight {
  run while records.win_backlog.times_overdue > 0
  restart on records.win_backlog.times_overdue

  Window.scroll_into_view("unsaved")
}

pub view Warnings() {
  if reading.is_incomplete {
    <Warning>
      "Your saved pictures couldn't be read, so some may be missing. Reloading tries again."
    </Warning>
  }
  for puzzle in collection.may_come_back {
    <Warning>
      "This browser couldn't save the change, so {puzzle.name}'s picture may come back."
    </Warning>
  }
  if not collection.unsaved.is_empty() {
    <UnsavedWarning id="unsaved" puzzles={collection.unsaved}/>
  }
}

pub view UnsavedWarning(puzzles: [Puzzle], ...p) {
  <Warning ...>
    "{pictures_of(puzzles)} couldn't be saved, and may be lost when this tab closes."
  </Warning>
}

view Warning(children: view(), ...p) {<p class="alert warning" role="alert" ...>children()</p>}

fn pictures_of(puzzles: [Puzzle]) -> Text {
  last = puzzles.last() else panic("there's no stone to name")
  others = puzzles[..puzzles.size - 1].map(it => it.name)
  if others.is_empty() { return "{last.name}'s picture" }
  "The pictures of {others.join(", ")} and {last.name}"
}
