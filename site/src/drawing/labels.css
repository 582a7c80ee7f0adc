text {
  dominant-baseline: central;
  pointer-events: none;
  text-anchor: middle;
  font-size: 15px;
}

.coaching text { fill: var(--brass); font: italic 25px var(--font-heading); }
.facet-number { fill: #dbe6ff; opacity: 0.6; }

.angle {
  fill: #fff;
  stroke: #060710;
  stroke-width: 5;
  stroke-linejoin: round;
  paint-order: stroke;
}

@media (max-width: 32rem) {
  text { font-size: 21px; }
}
