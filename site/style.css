@import "stet/look";

@palette { color: #d9b56c; gray: cool }

:root {
  --brass: #d9b56c;
  --font-heading: "Iowan Old Style", "Palatino Linotype", Palatino, Georgia, "Liberation Serif", serif;
}

body { background: radial-gradient(ellipse at 48% 45%, #1d1d30, #0c0c15 75%) #0c0c15; }

.eyebrow {
  color: var(--brass);
  font: 600 0.72rem var(--font-sans);
  letter-spacing: 0.12em;
  text-transform: uppercase;
}
