// The tray of stones to choose from. A solved one shows its picture.
import ./collection
import ./drawing/gem { Gem }
import ./drawing/picture { Picture }
import ./game
import ./rules/puzzles { puzzles }

pub view Tray() {
  <nav aria-label="Stones">
    <h3 class="eyebrow">"{collection.solved.size} of {puzzles.size} stones solved"</h3>
    <div>
      for i, puzzle in puzzles {
        <button
          class="plain"
          aria-label={puzzle.name}
          aria-description={if collection.solved.has(puzzle) { "solved" }}
          title={puzzle.name}
          aria-current={i == game.position}
          on.click={game.choose(i)}
        >
          if collection.winning_aim(puzzle) is some(aim) {
            <Picture number={i + 1} puzzle={puzzle} aim={aim}/>
          } else {
            <svg viewBox="-300 -300 600 600" aria-hidden="true"><Gem stone={puzzle.stone}/></svg>
          }
          <span>"{i + 1}"</span>
        </button>
      }
    </div>
  </nav>
}
