// A stone with its cups.
import ./aim { Aim }
import ./cup { Cup }
import ./flash { Flash }
import ./outcome { caught_in_all, lights_all }
import ./spectrum { full_brightness }
import ./stone { Stone }

// Any aim that lights every cup solves a puzzle. `answer` is just the one that hints lead to.
// Players' pictures are saved under `id`, so it mustn't change.
pub data Puzzle {
  key id: Text,
  name: Text,
  lesson: Text,
  stone: Stone,
  cups: List<Cup>,
  first_aim: Aim,
  answer: Aim,
}

// How much of the answer has been given away.
pub type Hint = facet | spot | angle

pub fn Puzzle.flash(self, aim: Aim) -> Flash { Flash(@stone, @cups, aim) }

pub fn Puzzle.is_solved_by(self, aim: Aim) -> Bool {
  // Every cup has to catch a tenth of its own color, and that's all that it takes.
  claim result == every cup in @cups {
    10 * caught_in_all(Flash(@stone, @cups, aim).beam(cup.color)) >= full_brightness
  }

  fired = @flash(aim)
  lights_all(fired, @cups, fired.end())
}
