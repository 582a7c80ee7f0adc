// The stone on the bench, and how it's aimed at.
import ./rules/aim { Aim }
import ./rules/puzzles { puzzles }

pub var position = 0

// Each stone keeps its aim while another is on the bench.
var aims = Map<Text, Aim>()

pub live puzzle = puzzles[@position]
pub live aim = @aims.get(@puzzle.id) else @puzzle.first_aim
pub live flash = @puzzle.flash(@aim)

pub fn set_aim(next: Aim) { @aims[@puzzle.id] = next }

pub fn nudge(spots: Int = 0, tilt: Int = 0) {
  set_aim(@aim.nudged(@puzzle.stone, spots: spots, tilt: tilt))
}
