.pad { fill: #060710; stroke: #54442a; stroke-width: 2; }
.rail { fill: none; stroke: var(--brass); stroke-opacity: 0.7; stroke-width: 1.5; }
.ticks { fill: none; stroke: var(--brass); stroke-opacity: 0.5; }

.head-on { stroke: #fff6; stroke-dasharray: 2 4; }
.sight { stroke: #fffb; stroke-dasharray: 7 6; stroke-width: 1.5; }
.entry { fill: #fff2; stroke: #fff; stroke-width: 2; cursor: move; }

.halo { fill: #ffe9b0; opacity: 0.08; transition: opacity 0.2s; }
.lamp:hover .halo { opacity: 0.2; }
.barrel { fill: var(--brass); stroke: #f6e2b0; }
.grip { stroke: #7d6030; stroke-width: 1.5; }

.stripe { stroke-width: 2.5; stroke-linecap: round; opacity: 0.85; }
.claw { fill: none; stroke: var(--brass); stroke-width: 3; stroke-linecap: round; }
.bowl { fill: currentColor; fill-opacity: 0.14; stroke: currentColor; stroke-width: 2; }
.cup text { fill: #fff; font-size: 16px; font-weight: 700; text-anchor: middle; }
