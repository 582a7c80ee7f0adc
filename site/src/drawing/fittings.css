.pad { fill: #060710; stroke: #54442a; stroke-width: 2; }

.rail {
  fill: none;
  stroke: var(--brass);
  stroke-opacity: 0.7;
  stroke-width: 1.5;
}

.ticks { fill: none; stroke: var(--brass); stroke-opacity: 0.5; }

.head-on { stroke: #fff6; stroke-dasharray: 2 4; }
.sight { stroke: #fffb; stroke-dasharray: 7 6; stroke-width: 1.5; }

.entry {
  fill: #fff2;
  stroke: #fff;
  stroke-width: 2;
  cursor: move;
}

.halo { fill: #ffe9b0; opacity: 0.08; transition: opacity 0.2s; }
.lamp:hover .halo { opacity: 0.2; }
.barrel { fill: var(--brass); stroke: #f6e2b0; }
.grip { stroke: #7d6030; stroke-width: 1.5; }

.ghost-lamp {
  fill: currentColor;
  fill-opacity: 0.25;
  stroke: currentColor;
  stroke-width: 2.5;
  stroke-linejoin: round;
}

.stripe { stroke-width: 2.5; stroke-linecap: round; opacity: 0.85; }

.claw {
  fill: none;
  stroke: var(--brass);
  stroke-width: 3;
  stroke-linecap: round;
}

.bowl {
  fill: currentColor;
  fill-opacity: 0.14;
  stroke: currentColor;
  stroke-width: 2;
}

.cup text {
  fill: #fff;
  font-size: 16px;
  font-weight: 700;
  text-anchor: middle;
}

.lit .bowl { fill-opacity: 1; stroke: #fff; filter: drop-shadow(0 0 10px currentColor); }
.lit text { fill: #060710; }
.sparkle { fill: #fff; opacity: 0.8; rotate: 20deg; }
.ripple { fill: none; stroke: currentColor; opacity: 0; }

@media (prefers-reduced-motion: no-preference) {
  .sparkle { animation: sparkle 0.7s ease-out; }
  .ripple { animation: ripple 0.9s ease-out; }
}

@keyframes sparkle { from { rotate: -70deg; scale: 0.2; } }
@keyframes ripple { from { opacity: 1; } to { scale: 3.5; } }
