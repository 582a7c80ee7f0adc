/* The sizes that depend on the screen are set in app.css. */
text { dominant-baseline: central; pointer-events: none; text-anchor: middle; }

.coaching text { fill: var(--brass); font: italic 25px var(--font-heading); }
.badge { r: var(--badge-radius); fill: #060710; stroke: #7f8bb0; pointer-events: none; }
.facet-number { fill: #fff; font-size: var(--number-size); font-weight: 600; }

.angle {
  fill: #fff;
  stroke: #060710;
  stroke-width: 5;
  stroke-linejoin: round;
  paint-order: stroke;
  font-size: var(--angle-size);
}
