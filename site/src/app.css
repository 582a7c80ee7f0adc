/* The page's frame, and then every rule that fits the frame, the panel or the bench to a screen.
   Their aim is that the bench, Look at, the leads and Flash are in sight together, and can be read.
   The limits are round figures, and look_back.tests and drawing/labels.tests measure the result. */

main {
  display: grid;
  grid-template: "title" "introduction" "stage" "panel" "shelf" / minmax(0, 1fr);
  align-content: start;
  gap: 1rem;
  max-width: 110rem;
  min-height: 100dvh;
  margin-inline: auto;
  padding: 1rem;
  background: none;
}

header {
  grid-area: title;
  display: grid;
  gap: 0.4rem;
  align-content: start;
}

hgroup {
  grid-area: introduction;
  display: grid;
  gap: 0.3rem;
  align-content: start;
}

.stage {
  grid-area: stage;
  margin-inline: -0.75rem;

  /* The bench is square. It takes the height that's left for it, down to 18rem. */
  --bench-width: min(100%, max(var(--bench-room), 18rem));

  /* Below it, Look at, three leads and Flash take just over 15rem on a touch screen. */
  --bench-room: 100svh - 16rem;
}

.shelf {
  grid-area: shelf;
  display: grid;
  gap: 1.4rem;
  align-content: start;
}

.shelf .row { --gap: 0; }

.panel {
  grid-area: panel;
  display: grid;
  gap: 1rem;
  align-content: start;
}

header p { margin: 0 0 0.4rem; }
h1 { margin: 0; font-size: 1.5rem; font-weight: 400; }
h1 span { color: var(--brass); font-style: italic; }
h2 { font: 1.9rem / 1.15 var(--font-heading); }

/* ---- The columns ---- */

/* From 48rem wide, the panel is beside the bench. A short screen gets that from 40rem: at 37rem
   high, a bench above the panel would have 21rem, which is little more than it has beside it. */
@media (width >= 48rem), (width >= 40rem) and (height <= 37rem) {
  main {
    grid-template:
      "title title"
      "stage introduction"
      "stage panel" 1fr
      "shelf shelf"
      / minmax(0, 1fr) min(19rem, 46vw);
    gap: 1rem 1.5rem;
  }

  /* The leads can make the panel taller than the screen. */
  .stage { position: sticky; top: 0; align-self: start; --bench-room: 100dvh - 1rem; }
  .shelf { --tray-columns: 9; }
}

/* The tray gets a column of its own, once that leaves over 30rem for the bench. */
@media (width >= 72rem) {
  main {
    grid-template:
      "title stage introduction" minmax(10.5rem, auto)
      "shelf stage panel" 1fr
      / 14.5rem minmax(0, 1fr) 20rem;
    padding: 0 1.5rem;
  }

  header, hgroup { padding-top: 1.75rem; }
  h1 { font-size: 2.7rem; line-height: 1.1; }
  h1 span { display: block; font-size: 1.45rem; }
  .stage { display: grid; align-items: center; height: 100dvh; }
  .panel, .shelf { padding-bottom: 1rem; }
  .shelf { --tray-columns: 3; }
}

/* ---- The order of the panel ---- */

/* On a narrow screen, Flash goes above the sliders, to be in sight with the bench. */
@media (width < 48rem) {
  .panel :global(#flash) { order: -1; margin-bottom: 0.5rem; }
}

/* In its usual order, the panel with seven cups is 41rem high down to its last lead, or 51rem with
   a touch screen's larger controls. 44rem and 56rem allow for lines that wrap. On a screen that's
   shorter, or narrow, looking back puts Look at first, and then Flash. */
@media (width < 48rem), (height < 44rem), (pointer: coarse) and (height < 56rem) {
  :global(.panel:has(#look-back) #flash) { order: -1; }

  /* To fit in the 16rem below the bench, the 1rem gaps above and below this shrink to 0.375rem. */
  .panel :global(#look-back) { order: -1; margin-block: -0.625rem; }
  .panel :global(#look-back .dial p) { margin: 0; }
}

/* ---- The writing on the bench ---- */

/* These pixels are the bench's own units, which shrink with it. So a smaller bench gets larger
   writing, to keep each facet's number 15 pixels tall on the screen. In one column, the bench is as
   wide as the screen, or as its height less 16rem. The usual radius is drawing/labels.stet's. */
.stage { --angle-size: 15px; --number-size: 30px; --badge-radius: 18px; }

/* A bench under about 32rem, on a narrow screen. */
@media (width <= 32rem), (width < 48rem) and (height < 48rem) {
  .stage { --angle-size: 21px; }
}

/* A bench under about 24rem. */
@media (width < 24rem), (height < 24rem), (width < 48rem) and (height < 40rem) {
  .stage { --number-size: 35px; --badge-radius: 19.5px; }
}

/* A bench of at least 40rem, between the tray and the panel. */
@media (width >= 80rem) and (height >= 42rem) {
  .stage { --number-size: 20px; --badge-radius: 13px; }
}
