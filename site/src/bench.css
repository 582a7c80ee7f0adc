svg {
  display: block;
  width: var(--bench-width);
  margin-inline: auto;
  scroll-margin-block: 0.25rem;
  cursor: grab;
  touch-action: none;
  user-select: none;
}

svg :global(.gem) { cursor: move; }
svg :global(.cup), svg :global(.ghost-lamp) { cursor: pointer; }
.dragging { cursor: grabbing; }

.light, svg :global(.guide) { pointer-events: none; }
.afterglow { opacity: 0.16; transition: opacity 0.4s; }
