// The marks that hints leave on the bench.
import ../rules/puzzle { Hint, Puzzle }
import ./paths { points }

pub view HintMarks(puzzle: Puzzle, hint: Hint) {
  live edge = puzzle.stone.outline.edges[puzzle.answer.facet(puzzle.stone)]
  live entry = puzzle.answer.entry(puzzle.stone)

  match hint {
    :facet => <polyline class="hint-mark facet" points={points([@edge.from, @edge.to])}/>
    :spot => <circle class="hint-mark" cx={@entry.x} cy={@entry.y} r="17"/>
    :angle => <polyline
      class="hint-mark"
      points={points([puzzle.answer.course(puzzle.stone).from, @entry])}
    />
  }
}
