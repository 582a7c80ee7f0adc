// Two tabs play at random, and are compared with a slow model of what each should show.
import random
import test_tabs { BrowserTab, open_tab, wait }
import ../helpers { expect_picture, forget_it, solve, warnings }
import ../rules/puzzles { puzzles }

with test_tabs

// A win, or with no tilt a forgetting. Until it's saved, only the tab `unsaved_in` knows of it.
data Change { number: Int, tilt: Int?, unsaved_in: Int? }

fn add_change(edit changes: List<Change>, added: Change, is_full: Bool) {
  changes.push(added)

  // A save that works takes that tab's earlier changes with it.
  for edit change in changes {
    if not is_full and change.unsaved_in == added.unsaved_in { change.unsaved_in = none }
  }
}

fn last_change(changes: [Change], tab: Int, number: Int) -> Change? {
  changes.last_where(it => it.number == number and (it.unsaved_in else tab) == tab)
}

fn modeled_tilt(changes: [Change], tab: Int, number: Int) -> Int? {
  last_change(changes, tab, number)?.tilt
}

// A tab names just those stones whose pictures it shows and hasn't saved.
fn expect_warnings(tab: BrowserTab, changes: [Change], at: Int) {
  alerts = warnings(tab, within: "body")
  if changes.all(it => it.unsaved_in != at) { expect alerts.is_empty() }
  for number in 0..2 {
    last = last_change(changes, at, number)
    is_named =
      alerts.any(it => it.contains("couldn't be saved") and it.contains(puzzles[number].name))
    expect is_named == (last?.tilt is not none and last?.unsaved_in == at)
  }
}

test "each tab shows the newest pictures and names the unsaved, as tabs win, forget, reload or fail" {
  set_time_limit(120s)
  var dice = random.new(each(0..8))
  tabs = [open_tab("/"), open_tab("/")]

  // With no sound, this needs no Chromium.
  tabs[0].click("Sound on")
  var changes = List<Change>(), is_full = false
  for _ in 0..36 {
    at = dice.below(2)
    wait(1s)
    match dice.below(10) {
      0 | 1 => {
        is_full = not is_full
        for tab in tabs { tab.set_storage_full(is_full) }
      }
      2 => {
        tabs[at].reload()
        changes.retain(it => it.unsaved_in != at)
      }
      3 | 4 => {
        number = dice.below(2)
        if modeled_tilt(changes, at, number) is none { continue }
        tabs[at].click(puzzles[number].name)
        forget_it(tabs[at])
        add_change(edit changes, Change { number, tilt: none, unsaved_in: at }, is_full)
      }
      else => {
        (number, offset) = (dice.below(2), dice.below(3) - 1)
        answer = puzzles[number].answer
        solve(tabs[at], puzzles[number].name, answer.spot, answer.tilt + offset)
        add_change(
          edit changes,
          Change { number, tilt: answer.tilt + offset, unsaved_in: at },
          is_full,
        )
      }
    }

    for i, tab in tabs {
      expect_warnings(tab, changes, i)
      for number in 0..2 {
        expect_picture(tab, number, modeled_tilt(changes, i, number))
      }
    }
  }
}
