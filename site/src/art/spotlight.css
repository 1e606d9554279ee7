.spotlight { color: #fff3c4; }
.spotlight.lingering { color: #ffab9e; }
.spotlight.frozen { color: #ffd84d; }

.beam { fill: currentColor; opacity: 0.13; }
.spot ellipse { fill: currentColor; fill-opacity: 0.14; stroke: currentColor; stroke-width: 2; stroke-dasharray: 3 9; stroke-linecap: round; }
.aim, .arrow { fill: none; stroke: currentColor; stroke-width: 5; stroke-linecap: round; stroke-linejoin: round; }

.frozen .beam { opacity: 0.22; }
.frozen ellipse { stroke-width: 5; stroke-dasharray: none; }
.frozen .arrow { opacity: 0.45; }
