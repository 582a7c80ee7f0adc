main {
  display: grid;
  grid-template: "title" "introduction" "stage" "panel" "shelf" / minmax(0, 1fr);
  align-content: start;
  gap: 1rem;
  max-width: 110rem;
  min-height: 100dvh;
  margin-inline: auto;
  padding: 1rem;
  background: none;
}

header {
  grid-area: title;
  display: grid;
  gap: 0.4rem;
  align-content: start;
}

hgroup {
  grid-area: introduction;
  display: grid;
  gap: 0.3rem;
  align-content: start;
}

/* The bench leaves room below it for Look at, three leads and Flash. */
.stage { grid-area: stage; margin-inline: -0.75rem; --bench-room: 100svh - 16rem; }

.shelf {
  grid-area: shelf;
  display: grid;
  gap: 1.4rem;
  align-content: start;
}

.shelf .row { --gap: 0; }

.panel {
  grid-area: panel;
  display: grid;
  gap: 1rem;
  align-content: start;
}

header p { margin: 0 0 0.4rem; }
h1 { margin: 0; font-size: 1.5rem; font-weight: 400; }
h1 span { color: var(--brass); font-style: italic; }
h2 { font: 1.9rem / 1.15 var(--font-heading); }

/* A short screen has no room for the panel below the bench. */
@media (min-width: 48rem), (min-width: 40rem) and (max-height: 37rem) {
  main {
    grid-template:
      "title title"
      "stage introduction"
      "stage panel" 1fr
      "shelf shelf"
      / minmax(0, 1fr) min(19rem, 46vw);
    gap: 1rem 1.5rem;
  }

  /* The leads can make the panel taller than the screen. */
  .stage { position: sticky; top: 0; align-self: start; --bench-room: 100dvh - 1rem; }
  .shelf { --tray-columns: 9; }
}

@media (min-width: 72rem) {
  main {
    grid-template:
      "title stage introduction" minmax(10.5rem, auto)
      "shelf stage panel" 1fr
      / 14.5rem minmax(0, 1fr) 20rem;
    padding: 0 1.5rem;
  }

  header, hgroup { padding-top: 1.75rem; }
  h1 { font-size: 2.7rem; line-height: 1.1; }
  h1 span { display: block; font-size: 1.45rem; }
  .stage { display: grid; align-items: center; height: 100dvh; }
  .panel, .shelf { padding-bottom: 1rem; }
  .shelf { --tray-columns: 3; }
}
