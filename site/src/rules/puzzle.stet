// A stone with its targets.
import ./aim { Aim }
import ./flash { Flash }
import ./outcome { caught_in_all, lights_all }
import ./spectrum { full_brightness }
import ./stone { Stone }
import ./target { Target }

// Any aim that lights every target solves a puzzle. `answer` is just the one that hints lead to.
// Players' pictures are saved under `id`, so it mustn't change.
pub data Puzzle {
  key id: Text,
  name: Text,
  lesson: Text,
  stone: Stone,
  targets: List<Target>,
  first_aim: Aim,
  answer: Aim,
}

// How much of the answer has been given away.
pub type Hint = facet | spot | angle

pub fn Puzzle.flash(self, aim: Aim) -> Flash { Flash(@stone, @targets, aim) }

pub fn Puzzle.is_solved_by(self, aim: Aim) -> Bool {
  // Every cup has to catch a tenth of its own color, and that's all that it takes.
  claim result == every target in @targets {
    10 * caught_in_all(Flash(@stone, @targets, aim).beam(target.color)) >= full_brightness
  }

  fired = @flash(aim)
  lights_all(fired, @targets, fired.end())
}
