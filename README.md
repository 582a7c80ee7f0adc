# One Flash Through a Diamond

This is a puzzle about light, which you play in a web page. You aim one pulse of white light into a
cut gem, and watch in slow motion as its seven colors part. Each cup on the bench wants its own color,
from the facet that's striped in that color. There are nine stones, and the later ones have flaws and
layers. Each one that you solve leaves a picture of its fan of light, which is kept in your browser
and can be saved as SVG.

## Running it

The page is written in Stet. Run the first of these commands in this folder, and then open
http://127.0.0.1:8080.

    stet run --watch    # serves the page
    stet test           # runs the tests, which need Chromium, and with --scripts also Python 3
    stet prove          # proves the claims
    stet release        # writes the site to site/dist

## Solving a stone

A stone is solved when one flash lights all of its cups. You choose where the flash enters with the
Entry slider, and how it leans with Angle. In a new browser, the page opens at The Prism and shows you
a flash that lights the red cup and just misses the violet. To light both:

1. Leave Entry as it is, at "facet 3, 49% along".
2. Slide Angle left from -48.0° to -52.0°, or press the minus button beside it eight times.
3. Press **Flash**, and let it end.

The stone's picture opens, and says "The Prism, solved" and "One flash, in by facet 3 at -52.0°."
Press **Next stone** to go on.

## What's proved, and what's only tested

It's proved that a flash has seven colors, that splitting never adds brightness, and that a cup takes
only its own color. Only a ray's color, its angle and the two materials decide whether it escapes. It's
also proved that only an aim that lights every cup earns a picture, and that a lead, which is an aim
that the page suggests for one cup, does light it, since each is checked on every call. Given the records
that a tab has read, a stone's picture is proved to be its newest good one that hasn't been forgotten.

The geometry, the laws of Snell and Fresnel, and that a flash ends are only tested. So are saving and
reading in the browser, the layout, the sound, and nearly all that the page does with the proved
functions' answers. [The proofs and tests in detail](#the-proofs-and-tests-in-detail) has the whole list.

## The rules

The owner has decided those that are marked †.

### Playing

- Drag on the stone to move the entry, and outside it to swing the lamp. The sliders do the same, as
  do the keys A and D, and S and W. Thin lines show how the brightest light will begin.
- Press **Flash**, or F. If a cup stays dark, the list beside the bench says why.
- Wind **Time** back to watch again, or press a color's column to follow that color alone. The
  columns are empty while you aim. Dragging Time to the end doesn't open the picture.†
- With Sound on, each cup rings as it lights, red lowest and violet highest. The opening flash is
  silent, since a browser allows no sound before a click. A note that has begun fades out by itself.
- Stones can be played in any order, and each has three hints. Solving one again replaces its picture.
- When a click or a tap on a button closes a picture, its question or How to play, the next does nothing
  if it's within half a second and 30 pixels. Keys, and presses elsewhere, work at once.

### Light, and where it isn't like nature

- A cup lights when it has caught a tenth of its color. Cups cast no shadows, so light that a cup
  doesn't take passes over it.
- A **glint** is the light that bounces off the outside of the entry facet. It hasn't left by that
  facet, so it lights no cup, even if that's the striped one.†
- A ray is lost if it has under 0.5% of its color inside a stone,† or if it hits a corner.† Carbon
  swallows light too.
- The colors spread much more than they do in real stones, so that they part on a screen.
- Faint rays are drawn brighter than they are, and playback speeds up as a flash goes on.

### Why a cup stayed dark

The list gives the first of these reasons that's true.

| The list says | When |
|-|-|
| right facet, but 5.1° wide | A bright ray, one with at least a tenth of its color, left by the cup's facet and wasn't caught. |
| came from the wrong facet | A bright ray left by another facet, and crossed the cup. |
| too faint | The cup caught something, but under a tenth. |
| 23% left by facet 5, but scattered | Fainter rays that left by the cup's facet add up to at least a tenth. |
| only glanced off the outside | The glint was bright, and crossed the cup. |
| too shallow to escape | Under a tenth left by that facet, and a bright ray was trapped at it. |

If none of those is true, under a tenth left by the cup's facet, and the list names the largest of
these shares of the cup's color. They're compared exactly, and shown rounded down. A tie goes to the
earlier line, and then the lower facet. Light that was dropped for being faint is in none of them.

| The list says | The share |
|-|-|
| 82% left by facet 3, not 4 | All that left by any one other facet. |
| 88% swallowed by carbon | All that carbon took. |
| 92% lost at a corner | All that corners took, including carbon's corners. |
| 41% glanced off, and never went in | The glint. |

### Working back from a cup

- Press a cup, on the bench or in the list, to look back from it. That doesn't move the lamp. Pressing
  it again, Escape or changing stones stops looking back. A finger only has to land near a cup.
- The page scrolls if it must, to show the bench, Look at, the leads and Flash together. At ordinary text
  size they're wholly in sight on any screen of at least 320 by 568, 375 by 553 or 667 by 360. To make
  room, a small screen has a smaller bench with larger numbers, and puts Look at and Flash first.
- **Look at** picks one of the 50 entry spots on the cup's striped facet. It starts at the first, and
  stops at each end. Each cup keeps its spot until the page is reloaded, or its stone is forgotten.
- A dashed beam of the cup's color runs from its center to that spot, and on as a flash's light would.
  No cup catches it, and looking back never lights or rings a cup, or earns or changes a picture.
- Each ray that has been inside the stone, and leaves with at least a tenth of the beam, suggests an
  aim: the nearest entry spot on the facet that it leaves by, and the nearest half degree back along it.
  The entry stays on that facet even where a spot on the next is nearer.† The aim is a **lead** only
  if Angle can be set to it, and a flash there lights the cup. No nearby aim stands in.
- Leads are listed brightest ray first, and in a tie by lower Entry. Each is also a ghost lamp on the
  rail. Pressing either sets the aim, and doesn't fire. Dragging from a ghost lamp swings the real
  one, which may be standing on it.
- Flash hides the beam and the ghost lamps, and leaves the rest. Only choosing a cup or moving its
  spot shows them again, and that puts a flash aside just as moving the aim does.
- A flash that the player fired is a **try** once it reaches its end, however it was aimed and however
  it got there. The opening flash isn't one. Each stone keeps its tries until the page is reloaded,
  or it's forgotten.
- A lead whose aim has been tried says how many cups it lit. Once a try has lit a cup, **Best try** sets
  the aim to the one that lit the most, or in a tie the latest, and doesn't fire.

### Forgetting a picture

- **Forget**, on a stone's open picture, asks first. "Keep it" has the focus, and it or Escape goes back
  to the picture and changes nothing. No picture is forgotten unless the player presses "Forget it".†
- "Forget it" closes the picture, and the stone is unsolved again. It stays on the bench as it was when
  new: its first aim, no flash or afterglow, no cup chosen, every Look at at 1%, no tries and no hints.
  Nothing fires, and the other stones keep all of theirs.
- A forgotten picture stays forgotten, even after a reload, until its stone is solved again.† That
  earns a picture, which opens as a first one does.
- Other tabs lose the picture too, and close it if it's open, but keep their own aim, hints and tries.
  A flash that's still under way in one of them solves the stone again.†

### How pictures are kept

- Nothing that happens to one stone's picture costs a player another's, and neither a killed browser
  nor a second tab loses one.†
- Each win is a record of its own in the browser's IndexedDB, and a stone's picture is its newest good
  win. The win before stays too, and shows if the newest is damaged.
- A picture that can't be saved stays while its tab is open, unless that stone is solved again. It's
  tried again with that tab's next win, and until then the browser asks before the tab is closed.
- Each forgetting is a record too, which is never removed. It undoes its stone's old aims, and every win
  up to that moment, even one that another tab saves later. Once it's on disk, those wins are removed.
- A forgetting that can't be saved still holds in its tab, and is tried again with that tab's next win
  or forgetting.
- Between tabs that can't yet see each other's changes, the device's clock says which came first.†
- Collections from earlier versions, under `one-flash` and `one-flash.unread`, are read an aim at a
  time, and never changed. An aim there shows only if its stone has no newer good one, and has
  never been forgotten. Those stones' ids are copied to `one-flash.forgotten`, for when the records
  can't be read.
- The page appears once the records have been read, or after three seconds if the browser is silent.

### Warnings

- No picture stays unsaved for more than three seconds without a warning that names its stone,† and
  a save that fails is warned of at once. The warning is on that stone's open picture, and under the
  lesson of whichever stone is on the bench, where the page scrolls to it as it appears. It covers
  nothing and can't be dismissed. It stays until that picture or a newer one of its stone is saved, by
  any tab, or the stone is forgotten.
- If a forgetting fails to save, or has taken three seconds, a warning says that its picture may come
  back. It goes once the change is saved, or the stone is solved again.
- While the browser refuses either kind of storage, or has been silent for three seconds, a warning says
  that saved pictures couldn't be read.† Play goes on, and the warning goes once they've been read. A
  record that's read and found damaged gives no warning, since reloading wouldn't mend it.
- No warning about storage shows when everything has been read and saved.†
- If the Sound switch can't be saved, Stet's own notice says so.

## Limits

- Stet's pages are experimental, and this one has been tried only in Chromium.
- An earlier version's forgotten picture can show if both kinds of storage fail, so that its id couldn't
  be copied to localStorage and IndexedDB then can't be read.
- A tab follows its forgettings together, so while one is unsaved, another that's about to be saved or
  has just been can be warned of too.
- On a phone, tapping a cup can scroll it away, so a second tap in the same place may land on a lead and
  move the aim, where it was meant to stop looking back.
- Following a color doesn't bring the bench into sight, so on a phone its path can be over a screen away.
- With forced colors, as in high contrast, the seven columns stay empty and the marks in their legend
  look the same, though the bench and the list can still be read.
- The letter keys do nothing on a keyboard layout that isn't Latin, though the sliders and buttons work.

## The proofs and tests in detail

The proofs are about the functions in site/src/rules/. Three things are only tested, for every rule below:

- **The page:** that it gives those functions the right values at the right moment, and shows, saves
  and removes just what they say. The two rules marked * are proved of the page's own calls, and rest
  on Stet's experimental model of pages.
- **The geometry:** where a line meets an edge or a cup, which shape a point is in, and each ray's
  angle and direction. The proofs take those answers as given.
- **That a flash ends,** and never panics, though that's tried at every aim on every stone. A ray that
  turned more than 10,000 times would panic. The proofs cover only calls that return.

### Light

| Rule | Proved | Also only tested |
|-|-|-|
| A flash always has seven colors. | Every flash has exactly one beam of each. | |
| A cup takes only its own color. | A cup catches a ray exactly when it's of the cup's color, left by the cup's facet, and meets the cup. It's lit exactly when it has caught at least a tenth of that color. | That no stone has two cups of one color, which would share what they catch. |
| Splitting never adds brightness. | The parts of a split add up to the whole, and every ray but the lamp's is one of those parts. At every moment, a color's moving, caught, gone and lost light add up to just what left the lamp. Its column's figures are each right to within 0.1%, add up to 100%, and reach 10% caught only when a tenth is. | The share that's reflected, by Fresnel's equations. |
| A color's angle and the two materials decide whether it escapes. | Nothing else decides it. Light that's head-on always gets through, and none leaves a stone for the air at 45° or more. If a ray is trapped, so is any shallower one. | That the critical angles are those of Snell's law. |
| Those materials are the ones on each side of the edge. | A ray that isn't caught or lost turns at the nearest edge in its way, and is gone only if there's none. The near material is the ray's own. The far one is what's just beyond the edge: air outside the stone, or else the topmost layer or flaw, or else the stone. Light that passes is then in the far one. | That "just beyond" never steps over a thin crack. That outlines are convex, so that light on its way to a cup can't meet the stone again. |
| Light is lost for only three reasons. | A ray is lost exactly when it has under 0.5% of its color and hasn't left the stone, hits within 0.0001 of a corner, or hits carbon. The first of those that's true is its reason. Light that a facet has let out, with nothing in its way, is never lost. | |
| A stone is solved only when every cup is lit. | An aim solves a stone exactly when every cup catches a tenth of its color. | That every stone can be solved. That every aim lights the cups that it always has, by a checksum. |
| The list says why a cup stayed dark. | A finished flash's verdict is "lit" exactly when the cup is. Otherwise it's the first true reason in [the tables above](#why-a-cup-stayed-dark), or else the largest share, with its exact size. | How many degrees wide a ray was. Which rays count toward each share. |

### Pictures

A *win* is a saved aim with a time, and an *old aim* is one that an earlier version saved. Either is
*good* if it solves its stone. "Newer" goes by the saved times, so it's only as right as the device's
clock. The proofs hold for times up to the year 20,000.

These proofs start from the records that a tab has read. **Saving, reading and removing records is only
tested,** with full, refused and silent storage, damage, several tabs and a killed browser. So are the
warnings, apart from the choice of stones below.

| Rules for | Proved | Also only tested |
|-|-|-|
| Earning a picture | An aim makes a win exactly when it solves its stone. A stone has a picture exactly when it has a good win or a good old aim that hasn't been forgotten. | |
| Which picture shows | A stone's picture is its newest good win, or else its newest good old aim, whatever is kept for other stones. A new win is newer than its stone's other good ones, even if the clock has been put back. A win counts as replaced only if its own stone has a newer good one. | That only replaced or forgotten wins are removed. |
| Staying forgotten | A forgotten stone has a picture exactly when it has a good win that's newer than all its forgettings. A new forgetting undoes all its stone's good wins, and no other stone's. A new win is newer than its stone's forgettings. | Which flashes count as solving it again. |
| Asking before forgetting* | The page calls the function that forgets only after a yes to a question. Starting a stone afresh never calls those that start a flash or keep a win. | That the yes is "Forget it", and that it's the open picture that goes. That nothing else makes a forgetting. |
| Naming unsaved pictures | Given the wins that are overdue and those on disk, a stone is named exactly when it has a good overdue win that hasn't been forgotten, and no newer good one on disk. If it isn't named, and such a win solved it, the wins on disk solve it too. | Which wins are on disk, and that the rest are overdue once they fail or after three seconds. |
| A picture's full fan of light | Nothing. | Every ray is read back from the bench, the picture, the tray and the saved file. |

### Working back

| Rules for | Proved | Also only tested |
|-|-|-|
| Leads | A flash at a lead's aim lights the cup, since each suggested aim is flashed to check, on every call. Every suggestion that passes is a lead, and enters by the facet that its ray left by. Leads are in order of brightness, and then Entry. | Which aim a ray suggests: the nearest spot and half degree, and whether Angle can be set to it. |
| A cup's beam | It has only the cup's color, its rays are turned, split and lost by the same rules, and none is caught. | That it runs from the cup's center to the spot. |
| What looking back leaves alone* | The functions that choose a cup, move its spot and set the aim never call those that ring a cup or keep a win. The first two never set the aim. | That they stop a flash that's under way, and that no cup is lit while the beam shows. |
| Best try | No try lit more, and no later one as many. There's a best exactly when a try lit a cup. An aim has a score exactly when it has been tried, and the score is its own. | Which flashes become tries, and counting their cups. |

### How the rest is tested

The five `tested claim`s in game.stet, ledger.stet and looking.stet are checked as the page's tests run.
The geometry and optics are compared, ray by ray, with a model in rules/ray.tests that works in angles.
So is the beam from every cup to every spot, and its leads are compared with a model in
rules/leads.tests. The size and place of every facet's number are measured on seven screens, and their
colors were only judged by eye. That Look at fits with the bench, the leads and Flash is measured on the
smallest screens and on larger ones drawn at random. Double clicks and taps are tried on every button that
closes a dialog.

A page test can't hear, so sound.tests gives the page a fake speaker, and checks which notes it's asked
for, and when. A script in test/ then records the built site's own sound in Chromium, and finds those
notes in it. Nothing checks that a real device plays them. The other scripts there kill the browser,
race its tabs, and take its storage away or hold it up.

## The code

These paths are under site/src/.

- rules/ has the optics, the tracing, the stones and the choice of pictures, with no state or views.
  Start at optics.stet, and then read ray.stet, flash.stet and leads.stet. A `Stone` is the gem alone,
  and a `Puzzle` is one with its name, its lesson and its `Cup`s.
- drawing/ turns those values into SVG.
- game.stet holds the stone on the bench and its flash, and its `run_flash_to` is where cups ring, wins
  are kept and tries are recorded. looking.stet and tries.stet hold the rest of the play.
- collection.stet says which stones are solved, and keeps and forgets their pictures.
- saving/ deals with the browser's storage. records.stet has the wins and the forgettings, and
  backlog.stet follows each to the disk. old_aims.stet reads what earlier versions saved, and
  reading.stet says whether everything has been read.
- app.stet is the page's frame, and the other files beside it are its parts. app.css has the rules that
  fit the bench and the panel to a screen.

A file's tests are beside it, and the page tests share helpers.tests. forgetting.tests and
saving/two_tabs.tests each span several files. The scripts in test/, at the project's top, share
test/support/chromium.py.

The page uses Stet's look, icons, dialog and shortcuts. It leaves out tabs, because the tray is a grid
of pictures that changes the whole page and not one panel, and toasts, because the news of a flash has
to stay while the next is aimed, and a warning about pictures has to cover nothing and stay while it's
true.
