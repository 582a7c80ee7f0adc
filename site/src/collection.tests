import json
import random
import test_tabs { BrowserTab, css, open_blank_tab, open_tab, wait }
import ./helpers {
  aim_at, flash_and_skip, flash_at, forget_it, lit_cups, readings, solve, warnings,
}
import ./rules/aim { Tilt }
import ./rules/puzzles { puzzles }

with test_tabs

test "a solved stone leaves a picture of the player's own flash, which outlasts a reload" {
  tab = open_tab("/")
  flash_at(tab, 112, -134)
  rays = tab.count(css("#bench .fan polyline"))
  tab.reload()
  expect tab.is_visible("1 of 9 stones solved") and tab.texts(css("h2")) == ["The Shard"]
  expect tab.count(css(".picture")) == 1 and tab.count(css("#picture-1 polyline")) == rays
  expect tab.count(css("#picture-1 polyline[points$=' -116.3,35.0']")) == 7
}

test "lighting only some of the cups solves nothing" {
  tab = open_tab("/")
  flash_and_skip(tab)
  expect lit_cups(tab) == ["R"] and tab.is_visible("0 of 9 stones solved")
}

test "one dark cup earns no picture, and doesn't spoil one that was earned" {
  set_time_limit(120s)
  (name, miss, winner, headline, caption) = each(
    ("The Shard", (223, -136), (231, -135), "2 of 3 cups lit", "facet 5 at -67.5°"),
    ("The Shard", (223, -161), (231, -135), "2 of 3 cups lit", "facet 5 at -67.5°"),
    ("The Sovereign", (365, 73), (356, 72), "6 of 7 cups lit", "facet 8 at 36.0°"),
  )
  tab = open_tab("/")
  tab.click(name)

  // If the page tried to save anything, it would now warn that it couldn't.
  tab.set_storage_full(true)
  flash_at(tab, miss.0, miss.1)
  expect tab.is_visible(headline) and tab.is_visible("0 of 9 stones solved")
  expect tab.count(css(".picture")) == 0 and warnings(tab, within: "body").is_empty()

  tab.set_storage_full(false)
  flash_at(tab, winner.0, winner.1)
  tab.click("Close")
  flash_at(tab, miss.0, miss.1)
  expect tab.is_visible(headline) and tab.is_visible("1 of 9 stones solved")
  tab.click("See its picture")
  expect tab.texts(css("dialog p")) == ["One flash, in by {caption}."]
}

test "a saved aim that leaves one cup dark earns no picture" {
  tab = open_tab("/")
  tab.store(:local, "one-flash", `{"aims":{"shard":{"spot":231,"tilt":-135}}}`)
  expect tab.count(css("#picture-2")) == 1
  tab.store(:local, "one-flash", `{"aims":{"shard":{"spot":223,"tilt":-161}}}`)
  expect tab.count(css(".picture")) == 0 and tab.is_visible("0 of 9 stones solved")
}

test "changing stones in mid-flash solves neither, and keeps the aim" {
  tab = open_tab("/")
  aim_at(tab, 110, -135)
  tab.click("Flash")
  wait(200ms)
  tab.click("The Peppered Pear")
  wait(20s)
  expect tab.is_visible("0 of 9 stones solved") and tab.count(css(".fan")) == 0
  expect tab.texts(css(".cup")) == ["O", "B", "V"] and tab.count(css("#bench .part")) == 3
  tab.click("The Prism")
  expect readings(tab) == ["facet 3, 21% along", "-67.5°"]
}

test "two tabs that solve stones at the same time keep both" {
  (first, second) = (open_tab("/"), open_tab("/"))
  second.click("The Kite")
  aim_at(first, 110, -135)
  aim_at(second, 10, -35)
  for tab in [first, second] {
    tab.set_frame_rate(10)
    tab.click("Flash")
  }

  wait(5s)
  expect first.is_visible("2 of 9 stones solved") and second.is_visible("2 of 9 stones solved")
}

test "watching an old flash again doesn't replace a newer picture from another tab" {
  (first, second) = (open_tab("/"), open_tab("/"))
  flash_at(first, 110, -135)
  first.click("Close")
  flash_at(second, 110, -134)
  first.type("Time", "5")
  first.type("Time", "500")
  second.click("See its picture")
  expect second.texts(css("dialog p")) == ["One flash, in by facet 3 at -67.0°."]
}

type Look = wind_back | wind_on | skip | follow

test "a flash is kept once, however it's looked at afterward, and firing it again keeps it again" {
  set_time_limit(120s)
  tab = open_tab("/")
  flash_at(tab, 110, -135)
  tab.click("Close")
  other = open_tab("/")
  solve(other, "The Prism", 110, -134)

  // Each way of looking follows every other.
  for look in Look.all.flat_map(first => Look.all.flat_map(second => [first, second])) {
    match look {
      :wind_back => tab.type("Time", "5")
      :wind_on => tab.type("Time", "490")
      :skip => tab.click("Skip to the end")
      :follow => tab.click("Follow red")
    }

    expect_picture(other, 0, -134)
  }

  flash_and_skip(tab)
  expect_picture(other, 0, -135)
}

test "a saved aim that's wrong or unreadable earns no picture" {
  tab = open_tab("/")
  tab.store(:local, "one-flash", `{"aims":{"prism":{"spot":110,"tilt":-135}}}`)
  expect tab.is_visible("1 of 9 stones solved")
  tab.store(:local, "one-flash", each(`{"aims":{"prism":{"spot":-9999,"tilt":0}}}`, "nonsense"))
  tab.reload()
  expect tab.is_visible("0 of 9 stones solved")
}

test "a collection that a player has already saved keeps all nine pictures" {
  tab = open_tab("/")
  tab.store(
    :local,
    "one-flash",
    `{"aims":{"prism":{"spot":110,"tilt":-135},"shard":{"spot":231,"tilt":-135},`
      + `"kite":{"spot":10,"tilt":-35},"brilliant":{"spot":6,"tilt":-1},`
      + `"pear":{"spot":42,"tilt":33},"feather":{"spot":106,"tilt":-10},`
      + `"doublet":{"spot":330,"tilt":132},"heart":{"spot":74,"tilt":89},`
      + `"sovereign":{"spot":356,"tilt":72}}}`,
  )
  expect tab.is_visible("9 of 9 stones solved") and tab.count(css(".picture")) == 9
}

const with_damaged_kite = `{"aims":{"prism":{"spot":110,"tilt":-135},`
  + `"shard":{"spot":231,"tilt":-135},"kite":{"spot":10,"tilt":999}}}`

fn caption_of(tab: BrowserTab, name: Str) -> Text {
  tab.click(name)
  tab.click("See its picture")
  caption = tab.texts(css("dialog p"))[0]
  tab.click("Close")
  caption
}

test "one damaged aim costs only its own picture, and an old aim doesn't replace a newer one" {
  tab = open_blank_tab()
  tab.store(:local, "one-flash", with_damaged_kite)
  tab.visit("/")
  expect tab.is_visible("2 of 9 stones solved") and tab.texts(css("h2")) == ["The Kite"]
  solve(tab, "The Brilliant", 6, -1)
  tab.reload()
  expect tab.is_visible("3 of 9 stones solved")
  solve(tab, "The Prism", 110, -134)
  tab.reload()
  expect caption_of(tab, "The Prism") == "One flash, in by facet 3 at -67.0°."
  expect tab.is_visible("3 of 9 stones solved")
}

test "pictures come back from a damaged collection that a later win set aside" {
  tab = open_blank_tab()
  tab.store(:local, "one-flash.unread", with_damaged_kite)
  tab.store(:local, "one-flash", `{"aims":{"prism":{"spot":110,"tilt":-134}}}`)
  tab.visit("/")
  expect tab.is_visible("2 of 9 stones solved") and tab.count(css("#picture-2")) == 1
  expect caption_of(tab, "The Prism") == "One flash, in by facet 3 at -67.0°."
}

test "an aim isn't lost to damage beside it that's still JSON" {
  tab = open_tab("/")
  damaged = `{"aims":{},"kite":{"spot":10,"tilt":-35,"shard":{"spot":231,"tilt":-135}}}`
  tab.store(:local, "one-flash", damaged)
  expect tab.count(css("#picture-2")) == 1
}

// Some of one aim's text is lost, and anything may take its place.
data Damage { start: u8, length: u8, filler: Filler }
type Filler = nothing | quote | opening | closing | comma | digits | null | other(Text)

fn Damage.done_to(self, text: Str) -> Text {
  start = @start % text.size
  filler: Text = match @filler {
    :nothing => ""
    :quote => `"`
    :opening => `{`
    :closing => `}`
    :comma => ","
    :digits => "999"
    :null => "null"
    :other(other) => other
  }

  text.first_bytes(start) + filler + text.bytes[min(start + @length, text.size)..].utf8_lossy()
}

test "however one aim in an old collection is damaged, every other has its picture" (
  number: u8,
  damage: Damage,
  is_set_aside: Bool,
) {
  set_time_limit(120s)
  (kept, spoiled) = (puzzles[..4], number % 4)
  var entries = kept.map(it => `"` + it.id + `":` + json.encode(it.answer))
  entries[spoiled] = damage.done_to(entries[spoiled])
  tab = open_blank_tab()
  key = if is_set_aside { "one-flash.unread" } else { "one-flash" }
  tab.store(:local, key, `{"aims":{` + entries.join(",") + `}}`)
  tab.visit("/")
  for i in 0..kept.size {
    if i != spoiled { expect tab.count(css("#picture-{i + 1}")) == 1 }
  }
}

test "a picture that couldn't be saved stays, with its warning, when another tab wins" {
  first = open_tab("/")
  first.set_storage_full(true)
  solve(first, "The Prism", 110, -135)
  first.set_storage_full(false)
  solve(open_tab("/"), "The Kite", 10, -35)
  expect first.is_visible("2 of 9 stones solved")
  expect first.count(css("#picture-1, #picture-3")) == 2
  expect warnings(first)
    == ["The Prism's picture couldn't be saved, and may be lost when this tab closes."]
}

test "a win that's saved late doesn't overwrite a newer one from another tab" {
  (first, second) = (open_tab("/"), open_tab("/"))
  first.set_storage_full(true)
  solve(first, "The Prism", 110, -135)
  first.set_storage_full(false)
  wait(1s)
  solve(second, "The Prism", 110, -134)
  solve(first, "The Kite", 10, -35)
  second.reload()
  expect_picture(second, 0, -134)
}

fn store_win(tab: BrowserTab, key: Str, text: Str) {
  tab.store_file("one-flash-wins/{key}", text.bytes)
}

test "a damaged record costs only its own picture, until that stone is solved again" {
  tab = open_tab("/")
  time = `"time":"2027-01-08T12:00:00Z"}`
  store_win(tab, "prism-1", `{"puzzle_id":"prism","aim":{"spot":110,"tilt":-135},` + time)
  store_win(
    tab,
    "kite-1",
    each(
      "nonsense",
      `{"puzzle_id":"kite","aim":{"spot":10,"tilt":999},` + time,
      `{"puzzle_id":"kite","aim":{"spot":10,"tilt":0},` + time,
      `{"puzzle_id":"prism","aim":{"spot":10,"tilt":-35},` + time,
    ),
  )
  tab.reload()
  expect tab.is_visible("1 of 9 stones solved")
  expect_picture(tab, 0, -135)
  solve(tab, "The Kite", 10, -35)
  tab.reload()
  expect tab.is_visible("2 of 9 stones solved")
}

test "the win before shows if the newest is damaged, with no warning" {
  tab = open_tab("/")
  solve(tab, "The Prism", 110, -135)
  solve(tab, "The Prism", 110, -134)
  newest = "prism-{Clock.now().ms()}"
  expect tab.stored_file("one-flash-wins/{newest}") is not none
  store_win(tab, newest, "nonsense")
  other = open_tab("/")
  wait(4s)
  expect other.is_visible("1 of 9 stones solved") and warnings(other).is_empty()
  expect caption_of(other, "The Prism") == "One flash, in by facet 3 at -67.5°."
}

test "a win takes the place of its stone's record, even if the clock has been put back" {
  tab = open_tab("/")
  later = `{"puzzle_id":"prism","aim":{"spot":110,"tilt":-135},"time":"2999-01-01T00:00:00Z"}`
  store_win(tab, "prism-1", later)
  expect_picture(tab, 0, -135)
  solve(tab, "The Prism", 110, -134)
  tab.reload()
  expect_picture(tab, 0, -134)

  // Records don't pile up.
  solve(tab, "The Prism", 110, -136)
  expect_picture(tab, 0, -136)
  expect tab.stored_file("one-flash-wins/prism-1") is none
}

test "wins that can't be saved don't cost the picture that was" {
  tab = open_tab("/")
  solve(tab, "The Prism", 110, -135)
  tab.set_storage_full(true)
  for tilt in [-134, -136] { solve(tab, "The Prism", 110, tilt) }
  expect_picture(tab, 0, -136)
  tab.reload()
  expect_picture(tab, 0, -135)
}

test "forgetting a picture leaves no earlier win or old aim to show in its place" {
  tab = open_tab("/")
  tab.store(:local, each("one-flash", "one-flash.unread"), with_damaged_kite)
  for tilt in [-134, -136] { solve(tab, "The Prism", 110, tilt) }
  forget_it(tab)
  wait(5s)
  expect warnings(tab).is_empty()
  tab.reload()
  expect_picture(tab, 0, none)
  expect_picture(tab, 1, -135)
}

test "damage to a forgetting, or to its copy, brings no picture back" {
  tab = open_tab("/")
  tab.store(:local, "one-flash", with_damaged_kite)
  later = `{"puzzle_id":"prism","aim":{"spot":110,"tilt":-134},"time":"2100-01-01T00:00:00Z"}`
  store_win(tab, "prism-1", later)
  forget_it(tab)
  tab.store(:local, "one-flash.forgotten", "nonsense")
  tab.reload()
  expect_picture(tab, 0, none)

  key = "one-flash-forgettings/prism-4102444800000"
  expect tab.stored_file(key) is not none
  tab.store_file(key, "nonsense".bytes)
  tab.reload()
  expect_picture(tab, 0, none)
  expect_picture(tab, 1, -135)
}

test "a picture can be forgotten and won again, even if the clock has been put back" {
  tab = open_tab("/")
  later = `{"puzzle_id":"prism","aim":{"spot":110,"tilt":-135},"time":"2999-01-01T00:00:00Z"}`
  store_win(tab, "prism-1", later)
  forget_it(tab)
  expect tab.stored_file("one-flash-wins/prism-1") is none
  store_win(tab, "prism-1", later)
  tab.reload()
  expect_picture(tab, 0, none)
  solve(tab, "The Prism", 110, -134)
  tab.reload()
  expect_picture(tab, 0, -134)
}

test "a forgetting that can't be saved holds in its tab, with a warning, until the next win saves it" {
  tab = open_tab("/")
  tab.store(:local, "one-flash", `{"aims":{"prism":{"spot":110,"tilt":-135}}}`)
  solve(tab, "The Prism", 110, -134)
  tab.set_storage_full(true)
  forget_it(tab)
  tab.click("The Shard")
  expect_picture(tab, 0, none)
  expect warnings(tab)
    == ["This browser couldn't save the change, so The Prism's picture may come back."]

  tab.set_storage_full(false)
  is_retried = each(false, true)
  if is_retried { solve(tab, "The Kite", 10, -35) }
  expect warnings(tab).is_empty() == is_retried
  tab.reload()
  expect_picture(tab, 0, if is_retried { none } else { -134 })
}

test "a win that's saved late doesn't bring back a picture that was forgotten since" {
  (first, second) = (open_tab("/"), open_tab("/"))
  solve(first, "The Prism", 110, -135)
  wait(1s)
  second.set_storage_full(true)
  solve(second, "The Prism", 110, -134)
  second.set_storage_full(false)
  wait(1s)
  forget_it(first)
  expect_picture(second, 0, none)
  solve(second, "The Kite", 10, -35)
  first.reload()
  expect_picture(first, 0, none)
}

test "a forgetting that's saved late doesn't take a picture that was won since" {
  (first, second) = (open_tab("/"), open_tab("/"))
  solve(first, "The Prism", 110, -135)
  first.set_storage_full(true)
  forget_it(first)
  first.set_storage_full(false)
  wait(1s)
  solve(second, "The Prism", 110, -134)
  expect warnings(first).is_empty()
  solve(first, "The Kite", 10, -35)
  second.reload()
  expect_picture(second, 0, -134)
}

// A win, or with no tilt a forgetting. Until it's saved, only the tab `unsaved_in` knows of it.
data Change { number: Int, tilt: Int?, unsaved_in: Int? }

fn add_change(edit changes: List<Change>, added: Change, is_full: Bool) {
  changes.push(added)

  // A save that works takes that tab's earlier changes with it.
  for edit change in changes {
    if not is_full and change.unsaved_in == added.unsaved_in { change.unsaved_in = none }
  }
}

fn last_change(changes: [Change], tab: Int, number: Int) -> Change? {
  changes.last_where(it => it.number == number and (it.unsaved_in else tab) == tab)
}

fn modeled_tilt(changes: [Change], tab: Int, number: Int) -> Int? {
  last_change(changes, tab, number)?.tilt
}

// A tab names just those stones whose pictures it shows and hasn't saved.
fn expect_warnings(tab: BrowserTab, changes: [Change], at: Int) {
  alerts = warnings(tab, within: "body")
  if changes.all(it => it.unsaved_in != at) { expect alerts.is_empty() }
  for number in 0..2 {
    last = last_change(changes, at, number)
    is_named =
      alerts.any(it => it.contains("couldn't be saved") and it.contains(puzzles[number].name))
    expect is_named == (last?.tilt is not none and last?.unsaved_in == at)
  }
}

test "each tab shows the newest pictures and names the unsaved, as tabs win, forget, reload or fail" {
  set_time_limit(120s)
  var dice = random.new(each(0..8))
  tabs = [open_tab("/"), open_tab("/")]

  // With no sound, this needs no Chromium.
  tabs[0].click("Sound on")
  var changes = List<Change>(), is_full = false
  for _ in 0..36 {
    at = dice.below(2)
    wait(1s)
    match dice.below(10) {
      0 | 1 => {
        is_full = not is_full
        for tab in tabs { tab.set_storage_full(is_full) }
      }
      2 => {
        tabs[at].reload()
        changes.retain(it => it.unsaved_in != at)
      }
      3 | 4 => {
        number = dice.below(2)
        if modeled_tilt(changes, at, number) is none { continue }
        tabs[at].click(puzzles[number].name)
        forget_it(tabs[at])
        add_change(edit changes, Change { number, tilt: none, unsaved_in: at }, is_full)
      }
      else => {
        (number, offset) = (dice.below(2), dice.below(3) - 1)
        answer = puzzles[number].answer
        solve(tabs[at], puzzles[number].name, answer.spot, answer.tilt + offset)
        add_change(
          edit changes,
          Change { number, tilt: answer.tilt + offset, unsaved_in: at },
          is_full,
        )
      }
    }

    for i, tab in tabs {
      expect_warnings(tab, changes, i)
      for number in 0..2 {
        expect_picture(tab, number, modeled_tilt(changes, i, number))
      }
    }
  }
}

// A picture's angle shows in where its seven colors set off from.
fn expect_picture(tab: BrowserTab, number: Int, tilt: Int?) {
  (chosen, place) = (puzzles[number], "#picture-{number + 1}")
  expect tab.count(css(place)) == (if tilt is none { 0 } else { 1 })
  angle = Tilt(tilt else return)
  lamp = Aim { ..chosen.answer, tilt: angle }.course(chosen.stone).from
  start = "{lamp.x.to_fixed(1)},{lamp.y.to_fixed(1)} "
  expect tab.count(css("{place} polyline[points^='{start}']")) == 7
}
