section {
  display: grid;
  max-width: 26rem;
  gap: 0.5rem;
  align-content: start;
}

.gauges { display: grid; grid-template-columns: repeat(7, 1fr); gap: 0.15rem; }

.gauge {
  display: grid;
  grid-template-columns: 1fr;
  gap: 0.2rem;
  padding: 0.25rem;
  border-radius: 0.4rem;
  font-size: 0.75rem;
  text-align: center;
}

.gauge:disabled { opacity: 0.8; }
.gauge[aria-pressed="true"] { box-shadow: inset 0 0 0 1px var(--brass); }

.tube {
  display: block;
  height: 3.6rem;
  overflow: hidden;
  border-radius: 0.2rem;
  outline: 1px solid color-mix(in srgb, currentColor 55%, #0000);
}

.tube i { display: block; }

.moving { background: repeating-linear-gradient(135deg, currentColor 0 2px, #0000 2px 4px); }
.caught { background: currentColor; }
.escaped { background: color-mix(in srgb, currentColor 24%, #0000); }
.lost { background: #000; }

p { color: var(--muted-foreground); font-size: 0.75rem; }
.account { min-height: 2lh; }
.legend { display: flex; flex-wrap: wrap; gap: 0 0.7rem; }

.legend i {
  display: inline-block;
  width: 0.6rem;
  height: 0.6rem;
  margin-right: 0.25rem;
  color: #fff;
  outline: 1px solid #fff3;
}
