// Rescues aims from a damaged collection. A whole one is {"aims":{"kite":{"spot":10,"tilt":-35}}}.
import json
import ./aim { Aim }
import ./puzzles { puzzles }

// Damage to one aim can stop the whole text from being JSON, so each is looked for by its stone's
// id, and read by itself.
pub fn good_aims_in(text: Str) -> Map<Text, Aim> {
  var aims = Map<Text, Aim>()
  for puzzle in puzzles {
    for rest in text.split_text("\"{puzzle.id}\"").list()[1..] {
      if leading_aim(rest) is some(aim) and puzzle.is_solved_by(aim) { aims[puzzle.id] = aim }
    }
  }

  aims
}

fn leading_aim(text: Str) -> Aim? {
  value = try text.trim().strip_prefix(":")
  json.try_decode<Aim>(value.first_bytes(1 + try value.find('}')))
}
