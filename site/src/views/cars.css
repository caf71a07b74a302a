.car { cursor: pointer }

/* This fills the gaps between cars, so that no press falls through a train. */
.reach { fill: transparent }

.drawbar { stroke: var(--ink); stroke-width: 3.5 }
.hull { stroke: light-dark(#0008, #fff7); stroke-width: 1 }
.cab { fill: var(--ink) }
.headlight { fill: #fff3b8 }
.beam { fill: light-dark(#fffbe055, #fff3b826); pointer-events: none }
.windows { stroke: #fff3c8; stroke-width: 1.8; stroke-dasharray: 4 2.7 }
.ribs { stroke: #0004; stroke-width: 1.2 }

text {
  fill: #fff;
  font-size: 12px;
  font-weight: 600;
  text-anchor: middle;
  dominant-baseline: central;
  text-rendering: geometricPrecision;
}

text.engine { font-size: 14px; font-weight: 800 }
