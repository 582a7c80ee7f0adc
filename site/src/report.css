/* This is as tall as Best try, so the list doesn't jump when that appears. */
div {
  display: flex;
  flex-wrap: wrap;
  align-items: center;
  justify-content: space-between;
  min-height: 1.75rem;
}

div p { margin: 0; }

ul {
  display: grid;
  margin: 0.4rem -0.4rem 0;
  padding: 0;
}

li { display: block; margin: 0; }

li button {
  display: grid;
  grid-template-columns: 0.6rem 3.3rem 1fr;
  align-items: baseline;
  gap: 0.45rem;
  width: 100%;
  padding: 0.15rem 0.4rem;
  border-radius: 0.4rem;
  text-align: start;
}

li button:hover { background: #ffffff10; }
li button[aria-pressed="true"] { box-shadow: inset 0 0 0 1px var(--brass); }

@media (pointer: coarse) {
  div { min-height: 2.25rem; }
  li button { padding-block: 0.5rem; }
}

i { aspect-ratio: 1; border-radius: 50%; }
b { font-weight: 500; }
span { color: var(--muted-foreground); }
