import ./puzzles { puzzles }

const prism = puzzles[0]
const kite = puzzles[2]

fn at(second: Int) -> Moment {
  Moment.checked_from_ms(second * 1000) else panic("it's out of range")
}

fn win_at(chosen: Puzzle, second: Int) -> Win {
  Win { puzzle_id: chosen.id, aim: chosen.answer, time: at(second) }
}

test "a forgetting undoes its stone's old aims and its wins up to that moment, and no others" {
  forgettings = [Forgetting { puzzle_id: "kite", time: at(5) }]
  expect pictured_aim(kite, [], [kite.answer], forgettings) is none
  expect pictured_aim(kite, [win_at(kite, 5), win_at(kite, 4)], [kite.answer], forgettings) is none
  expect pictured_aim(kite, [win_at(kite, 6), win_at(kite, 4)], [], forgettings) == kite.answer
  expect pictured_aim(prism, [win_at(prism, 4)], [], forgettings) == prism.answer
  expect pictured_aim(prism, [], [prism.answer], forgettings) == prism.answer
}

data Step { is_at_kite: Bool, is_win: Bool, clock: u8 }
type Steps = List<Step> where it.size <= 8

test "a stone has a picture just when it was last won and not forgotten, whatever the clock says" (
  steps: Steps,
) {
  var wins = List<Win>(), forgettings = List<Forgetting>()
  for i, step in steps {
    (chosen, now) = (if step.is_at_kite { kite } else { prism }, at(step.clock % 3))
    if step.is_win {
      wins.push(new_win(chosen, wins, forgettings, chosen.answer, now) else panic("it didn't win"))
    } else {
      forgettings.push(new_forgetting(chosen, wins, now))
    }

    for is_at_kite in [false, true] {
      shown = if is_at_kite { kite } else { prism }
      last = steps[..i + 1].last_where(it => it.is_at_kite == is_at_kite)
      has_picture = pictured_aim(shown, wins, [shown.answer], forgettings) is not none
      expect has_picture == (last?.is_win else true)
    }
  }
}
