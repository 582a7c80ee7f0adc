.back-beam { fill: none; stroke-linejoin: round; pointer-events: none; }
.back-beam polyline { stroke-dasharray: 9 6; }
.back-beam path { stroke-linecap: round; }

.chosen-cup { fill: none; stroke: #fff; stroke-width: 2; stroke-dasharray: 6.5 4; }
.looked-at { fill: #060710; stroke: #fff; stroke-width: 2; }
.chosen-cup, .looked-at { pointer-events: none; }
