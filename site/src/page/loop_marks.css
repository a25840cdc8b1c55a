g { --ink: hsl(var(--hue) 90% 72%); pointer-events: none; }

polyline {
  fill: none;
  stroke: var(--ink);
  stroke-width: 2;
  stroke-linecap: round;
  stroke-linejoin: round;
  stroke-opacity: 0.6;
  vector-effect: non-scaling-stroke;
}

.edge { stroke: var(--night); stroke-width: 4; stroke-opacity: 0.3; }

.disc { fill: rgb(16 24 42 / 0.7); }
.rim { fill: none; stroke: var(--ink); stroke-width: 3; }
.silent .rim { stroke-width: 2; stroke-dasharray: 4.5 3; }
rect { fill: var(--ink); stroke: var(--night); }

text { text-anchor: middle; }
.layers { fill: var(--dough); font-size: 14px; font-weight: 600; }
.numeral { fill: var(--night); font: 700 11px var(--font-heading); }
