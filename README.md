# One Flash Through a Diamond

A puzzle in a web page. Aim one pulse of white light into a cut gem, and watch in slow motion as
its seven colors part. Each cup on the bench wants its own color, from the facet that's striped in
that color. There are nine stones, and the later ones have flaws and layers. Each one that you solve
leaves a picture of its fan of light, which is kept in your browser and can be saved as SVG.

It's written in Stet, whose pages are experimental, and has been tried only in Chromium.

    stet run --watch    # serves it at http://127.0.0.1:8080
    stet test           # needs Chromium
    stet prove
    stet release        # writes the site to site/dist

## Playing

- Drag on the stone to move the entry, and outside it to swing the lamp. The sliders do the same, as
  do the keys A and D, and S and W. Thin lines show how the brightest light will begin.
- Press **Flash**, or F. If a cup stays dark, the list beside the bench says why.
- Wind **Time** back to watch again, or press a color's column to follow that color alone.
- Stones can be played in any order, and each has three hints. Solving one again replaces its picture.

## The rules, and what's proved

| Rule | Proved | Only tested |
|-|-|-|
| A flash always has seven colors. | Every flash has exactly one beam of each. | That all seven are drawn. |
| A cup takes only its own color. | A ray is caught only if it left by the facet of a cup of its color, and its line is found to meet that cup. A cup is lit exactly when at least a tenth of its own color has been caught. | Finding whether a line meets a cup, and which facet it left by. That a ray which does meet its cup is caught. |
| Splitting never adds brightness. | The parts of a split add up to the whole. At every moment, each color's light that's moving, caught, gone or lost adds up to exactly what left the lamp. | The share that's reflected, by Fresnel's equations. |
| A color's angle and the two materials decide whether it escapes. | Some light gets through exactly when one test of the ray's color, its angle and the two materials allows it. Light that's head-on always does, and none leaves a stone for the air at 45° or more. If a ray is trapped, so is any shallower one. | That this test gives the critical angles of Snell's law. Finding the facet, the angle and the material beyond it, and the way that each ray then goes. |

All that the page draws and does is only tested, as is the fact that every stone can be solved.
No test listens to the chimes.

## Where it isn't like nature

- The colors spread much more than they do in real stones, so that they part on a screen.
- A ray counts as lost once it has under 0.5% of its color's light, or has turned more than 40 times,
  or if it hits a corner exactly. Carbon swallows light too.
- Cups cast no shadows. Light that a cup doesn't take passes over it.
- Faint rays are drawn brighter than they are, and playback speeds up as a flash goes on.

## The code

- site/src/rules/ has the optics, the tracing and the stones, with no state or views. Start at
  optics.stet, then ray.stet and flash.stet.
- site/src/drawing/ turns those values into SVG.
- site/src/game.stet and collection.stet hold the game's state, and the files beside them are the
  parts of the page.

It uses Stet's look, icons, dialog and shortcuts. It leaves out tabs, because the tray is a grid of
pictures that changes the whole page and not one panel, and toasts, because the news of a flash has
to stay while the next is aimed.
