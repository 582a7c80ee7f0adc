# Reviews

## 2027-01-08, at bd10ab6

One small bug. Aims are (Entry, Angle) slider values, and all of this was seen in the released site,
in Chromium.

### Bug: once one warning is dismissed, later pictures go unsaved with none

- **Input.** In a new browser whose storage is full (DevTools' quota set to 1 byte), solve The Kite at
  (10, -35). Press Dismiss on "Your changes couldn't be saved on this device." Then solve The Prism at
  (110, -135).
- **Right answer.** A warning about The Prism's picture. README.md says that a picture that can't be
  saved stays "with a warning", and the first one didn't say that later pictures would fail too.
- **What it did.** It said "2 of 9 stones solved", and had no warning 40 seconds later. A new tab said
  "0 of 9". The page does still ask before it's closed. On a phone 844 by 390 the warning covers the
  picture's four buttons, so a player there is likely to dismiss it.

### For the owner to decide

1. **Should a flash that was fired before a forgetting still win?** With The Kite solved, fire
   (10, -35) again, and hide the tab before the cups light. Forget The Kite in another tab, and reload
   that. Show the first tab, and press nothing: its flash goes on, and The Kite is solved again for
   good, with the same picture. Within one tab, forgetting stops such a flash.
2. **Should the page say when it can't read the pictures?** With The Kite saved, open a tab in which
   IndexedDB refuses or is silent. It says "0 of 9 stones solved", with no warning. If a refusal passes,
   that tab saves new wins but still doesn't show The Kite. Nothing on disk is lost.
3. **Should a slow win warn, as a slow forgetting does?** While a script in another tab held the
   database, The Kite was solved, and had no warning after 70 seconds. The page asks before it's closed,
   but closing it anyway lost the picture.
4. **Is the clock good enough to order tabs' changes?** README.md names this gap. Forget The Kite in
   a tab that can't save, put the clock back an hour, and solve The Kite in a second tab. The first
   tab's next win then takes that new picture away, with no question or warning. The other way round,
   an unsaved win brings back a picture that was forgotten after it.
5. **May a forgotten picture from an earlier version show after two faults?** Forget it while
   localStorage is full, which gives no warning, and then open the page while IndexedDB refuses. It shows.
6. **Should a double tap on "Forget it" move the aim?** On a phone 390 by 844 the second tap lands on
   the bench, and left The Sovereign at (225, -28), not its first aim of (425, 0).

### Tried, and found right

- A separate model of the optics agreed with the page on all 1,950 leads and their order, and on the
  lit cups and the list's percentages for 441 flashes, which included each stone's widest angles.
- Forgetting: keys and Escape behind the question, a held Enter, a win behind the question, the picture
  over How to play, and forgetting and solving again and again. On 19 screens, "Forget it" never lay
  under Forget. In 1,000 random clicks, taps and keys, nothing else forgot a picture.
- Storage: a frozen tab, going Back to a cached page, a full quota, no localStorage, site data cleared
  during play, and failed saves that were tried again.
- Saving all nine pictures and opening one by itself, drags that end off the bench or behind a picture,
  and the longest flash, which took 24 seconds.

Other browsers, real touch screens and sound weren't tried.

## 2027-01-08, at ddf8bc7

A second look, at what the review above left out. One small bug, in the layout, and no wrong answer or
lost picture. All of this was seen in the released site, in Chromium. The code is as it was, so the bug
and the questions above still stand.

### Bug: on a phone held sideways, or in a narrow window, pressing a cup leaves Look at out of sight

- **Input.** On a phone 844 by 390, choose The Sovereign, and tap the green cup, on the bench or in the
  list. Or in a window 683 by 650, which is half of a laptop's screen, press The Kite's orange cup in
  the list.
- **Right answer.** README.md says that the page scrolls "to show the bench, Look at, the leads and
  Flash together", on no particular screen. Its ticket asked that only of 390 by 844, where it holds.
- **What it did.** On the phone, Look at began 64 pixels below the screen, with the leads below that,
  and nothing said that they were there. The window showed the bench alone, with no Look at, leads or
  Flash, and so did phones 667 by 375 and 740 by 360. Flash was out of sight at 760 by 900 and 375 by
  553, and cut off at 320 by 568. The other 11 screens that were tried showed all four.

### For the owner to decide

7. **Should a second tap in the same place stop looking back?** Pressing a cup again is meant to, but the
   first tap can scroll the cup away. On a phone 375 by 667, choose The Kite and tap its orange cup twice.
   The second tap lands on a lead, and moves the aim from (175, -30) to (39, -54).
8. **Should following a color bring the bench into sight?** On a phone 390 by 844, after a flash on The
   Sovereign, tap violet's column. Its path and angles are drawn on the bench, which is over a screen away.
9. **Should the columns work in high contrast?** With forced colors, all seven stay empty after a flash,
   and the four marks in their legend look the same. The bench and the list can still be read.
10. **Should the keys work on a keyboard that isn't Latin?** With a Russian layout, the key in D's
    place does nothing. The sliders and buttons still work.

### Tried, and found right

- Upgrades: tabs of two earlier versions (b1cee76 and cfb9b2f), open beside this one, winning before
  and after a forgetting. Every earlier picture opened, and the first version's aim didn't bring a
  forgotten one back.
- Time, at 882 moments of 126 flashes, wound both ways. The cups, the list and the followed color's figures
  agreed, those added up to 100%, no angle's label ran off the sides of the bench, and no picture opened.
- 484 presses of ghost lamps, by mouse and by touch, each of which took its own lead. Every stone's last hint.
- Sound, by the notes that were started: none in the opening flash, The Sovereign's seven in order,
  again on winding Time, and none once it was turned off in another tab. Nobody listened.
- Keys with the focus on a slider, on a control that then goes or is disabled, and behind a picture.
  Caps Lock, Ctrl, both mouse buttons in a drag, and a double press on Skip to the end.
- Going Back to a page that wasn't cached, damaged settings, text at 200%, and a processor slowed six times,
  on which the longest flash still took 24 seconds.

Other browsers, real touch screens and screen readers weren't tried.
