.spotlight { color: #fff3c4; }
.spotlight.lingering { color: #ffab9e; }
.spotlight.frozen { color: var(--stare); }

.beam { fill: currentColor; opacity: 0.13; }
.spot ellipse {
  fill: currentColor;
  fill-opacity: 0.14;
  stroke: currentColor;
  stroke-width: 3;
  stroke-dasharray: 5 9;
  stroke-linecap: round;
}
.aim { stroke: currentColor; stroke-width: 5; stroke-linecap: round; }
.arrow { fill: currentColor; stroke: var(--ink); stroke-width: 2; stroke-linejoin: round; }

.frozen .beam { opacity: 0.22; }
.frozen ellipse { stroke-width: 5; stroke-dasharray: none; }
