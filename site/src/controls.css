.controls { display: grid; gap: 0.4rem; }

.dial {
  display: grid;
  grid-template-columns: auto 1fr auto;
  align-items: center;
  column-gap: 0.25rem;
}

.dial p { grid-column: 1 / -1; display: flex; justify-content: space-between; }
.reading { color: var(--brass); font-variant-numeric: tabular-nums; }
input { width: 100%; min-width: 0; }

.fire { min-height: 2.9rem; font-size: 1.05rem; scroll-margin-block: 0.5rem; }
.timeline { display: flex; align-items: center; gap: 0.5rem; }
