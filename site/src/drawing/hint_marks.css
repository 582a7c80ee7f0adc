.hint-mark {
  fill: none;
  stroke: var(--brass);
  stroke-linecap: round;
  stroke-width: 3;
  filter: drop-shadow(0 0 6px var(--brass));
  opacity: 0.8;
}

.facet { stroke-width: 7; }
