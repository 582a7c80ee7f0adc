// A long exposure of one flash. Nothing in it depends on a style sheet, so it can be saved as it
// is.
import ../rules/aim { Aim }
import ../rules/cup { cup_radius }
import ../rules/geometry { rail_radius }
import ../rules/puzzle { Puzzle }
import ./fan { Fan }
import ./gem { Gem }

const night = "#04050b"

// `number` keeps apart the ids of pictures that are on the page together.
pub view Picture(number: Int, puzzle: Puzzle, aim: Aim) {
  live flash = puzzle.flash(aim)

  <svg
    id="picture-{number}"
    class="picture"
    viewBox="-370 -370 740 740"
    role="img"
    aria-label="The fan of light from {puzzle.name}"
  >
    <radialGradient id="fade-{number}" gradientUnits="userSpaceOnUse" cx="0" cy="0" r={rail_radius}>
      <stop offset="0.72" stop-color={night} stop-opacity="0"/>
      <stop offset="1" stop-color={night}/>
    </radialGradient>
    <rect x="-370" y="-370" width="740" height="740" fill={night}/>
    <Gem stone={puzzle.stone}/>
    <Fan flash={@flash} time={@flash.end()}/>
    <rect x="-370" y="-370" width="740" height="740" fill="url(#fade-{number})"/>
    for cup in puzzle.cups {
      <circle
        cx={cup.center.x}
        cy={cup.center.y}
        r={cup_radius}
        fill={night}
        stroke={cup.color.paint}
        stroke-width="1.5"
      />
      <circle cx={cup.center.x} cy={cup.center.y} r="11" fill={cup.color.paint}/>
    }
  </svg>
}
