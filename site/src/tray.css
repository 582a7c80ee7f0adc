nav { display: grid; gap: 0.5rem; align-content: start; }
div { display: grid; grid-template-columns: repeat(var(--tray-columns, 3), 1fr); gap: 0.4rem; }

button {
  position: relative;
  display: block;
  overflow: hidden;
  padding: 0;
  border: 1px solid #ffffff18;
  border-radius: 0.6rem;
  background: #0a0b16;
}

button:hover { border-color: #fff6; }
button[aria-current="true"] { border-color: var(--brass); box-shadow: 0 0 0 1px var(--brass); }

span {
  position: absolute;
  top: 0.15rem;
  left: 0.35rem;
  color: var(--muted-foreground);
  font-size: 0.68rem;
}

/* Lines that suit the bench would vanish at this size. */
button :global(svg) { display: block; width: 100%; height: auto; }
button :global(.outline), button :global(.part), button :global(polyline) { stroke-width: 6; }
