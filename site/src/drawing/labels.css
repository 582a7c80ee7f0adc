text {
  dominant-baseline: central;
  pointer-events: none;
  text-anchor: middle;
  font-size: 15px;
}

.coaching text { fill: var(--brass); font: italic 25px var(--font-heading); }
.badge { fill: #060710; stroke: #7f8bb0; pointer-events: none; }
.facet-number { fill: #fff; font-size: 30px; font-weight: 600; }

.angle {
  fill: #fff;
  stroke: #060710;
  stroke-width: 5;
  stroke-linejoin: round;
  paint-order: stroke;
}

@media (max-width: 32rem), (width < 48rem) and (height < 48rem) {
  text { font-size: 21px; }
}

/* Here the bench is at its smallest. */
@media (width < 24rem), (height < 24rem), (width < 48rem) and (height < 40rem) {
  .badge { r: 19.5px; }
  .facet-number { font-size: 35px; }
}

/* Only here is the bench large enough for smaller numbers. */
@media (min-width: 80rem) and (min-height: 42rem) {
  .badge { r: 13px; }
  .facet-number { font-size: 20px; }
}
