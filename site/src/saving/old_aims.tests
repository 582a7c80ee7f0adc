import json
import test_tabs { css, open_blank_tab, open_tab }
import ../helpers { caption_of, solve, with_damaged_kite }
import ../rules/puzzles { puzzles }

with test_tabs

test "a collection that a player has already saved keeps all nine pictures" {
  tab = open_tab("/")
  tab.store(
    :local,
    "one-flash",
    `{"aims":{"prism":{"spot":110,"tilt":-135},"shard":{"spot":231,"tilt":-135},`
      + `"kite":{"spot":10,"tilt":-35},"brilliant":{"spot":6,"tilt":-1},`
      + `"pear":{"spot":42,"tilt":33},"feather":{"spot":106,"tilt":-10},`
      + `"doublet":{"spot":330,"tilt":132},"heart":{"spot":74,"tilt":89},`
      + `"sovereign":{"spot":356,"tilt":72}}}`,
  )
  expect tab.is_visible("9 of 9 stones solved") and tab.count(css(".picture")) == 9
}

test "a saved aim that leaves one cup dark earns no picture" {
  tab = open_tab("/")
  tab.store(:local, "one-flash", `{"aims":{"shard":{"spot":231,"tilt":-135}}}`)
  expect tab.count(css("#picture-2")) == 1
  tab.store(:local, "one-flash", `{"aims":{"shard":{"spot":223,"tilt":-161}}}`)
  expect tab.count(css(".picture")) == 0 and tab.is_visible("0 of 9 stones solved")
}

test "a saved aim that's wrong or unreadable earns no picture" {
  tab = open_tab("/")
  tab.store(:local, "one-flash", `{"aims":{"prism":{"spot":110,"tilt":-135}}}`)
  expect tab.is_visible("1 of 9 stones solved")
  tab.store(:local, "one-flash", each(`{"aims":{"prism":{"spot":-9999,"tilt":0}}}`, "nonsense"))
  tab.reload()
  expect tab.is_visible("0 of 9 stones solved")
}

test "one damaged aim costs only its own picture, and an old aim doesn't replace a newer one" {
  tab = open_blank_tab()
  tab.store(:local, "one-flash", with_damaged_kite)
  tab.visit("/")
  expect tab.is_visible("2 of 9 stones solved") and tab.texts(css("h2")) == ["The Kite"]
  solve(tab, "The Brilliant", 6, -1)
  tab.reload()
  expect tab.is_visible("3 of 9 stones solved")
  solve(tab, "The Prism", 110, -134)
  tab.reload()
  expect caption_of(tab, "The Prism") == "One flash, in by facet 3 at -67.0°."
  expect tab.is_visible("3 of 9 stones solved")
}

test "pictures come back from a damaged collection that a later win set aside" {
  tab = open_blank_tab()
  tab.store(:local, "one-flash.unread", with_damaged_kite)
  tab.store(:local, "one-flash", `{"aims":{"prism":{"spot":110,"tilt":-134}}}`)
  tab.visit("/")
  expect tab.is_visible("2 of 9 stones solved") and tab.count(css("#picture-2")) == 1
  expect caption_of(tab, "The Prism") == "One flash, in by facet 3 at -67.0°."
}

test "an aim isn't lost to damage beside it that's still JSON" {
  tab = open_tab("/")
  damaged = `{"aims":{},"kite":{"spot":10,"tilt":-35,"shard":{"spot":231,"tilt":-135}}}`
  tab.store(:local, "one-flash", damaged)
  expect tab.count(css("#picture-2")) == 1
}

// Some of one aim's text is lost, and anything may take its place.
data Damage { start: u8, length: u8, filler: Filler }
type Filler = nothing | quote | opening | closing | comma | digits | null | other(Text)

fn Damage.done_to(self, text: Str) -> Text {
  start = @start % text.size
  filler: Text = match @filler {
    :nothing => ""
    :quote => `"`
    :opening => `{`
    :closing => `}`
    :comma => ","
    :digits => "999"
    :null => "null"
    :other(other) => other
  }

  text.first_bytes(start) + filler + text.bytes[min(start + @length, text.size)..].utf8_lossy()
}

test "however one aim in an old collection is damaged, every other has its picture" (
  number: u8,
  damage: Damage,
  is_set_aside: Bool,
) {
  set_time_limit(120s)
  (kept, spoiled) = (puzzles[..4], number % 4)
  var entries = kept.map(it => `"` + it.id + `":` + json.encode(it.answer))
  entries[spoiled] = damage.done_to(entries[spoiled])
  tab = open_blank_tab()
  key = if is_set_aside { "one-flash.unread" } else { "one-flash" }
  tab.store(:local, key, `{"aims":{` + entries.join(",") + `}}`)
  tab.visit("/")
  for i in 0..kept.size {
    if i != spoiled { expect tab.count(css("#picture-{i + 1}")) == 1 }
  }
}
