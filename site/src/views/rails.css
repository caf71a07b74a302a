path { fill: none; stroke-linejoin: round }
.ballast { stroke: light-dark(#d3c6a8, #39413f); stroke-width: 23 }
.ties { stroke: light-dark(#a08a68, #59564a); stroke-width: 15; stroke-dasharray: 2.6 5 }
.rail { stroke: light-dark(#453f38, #aeb4b2); stroke-width: 1.7 }
.blades { stroke: light-dark(#fff, #dfe8e6); stroke-width: 7 }
.route { stroke: var(--green); stroke-width: 6.5 }
.route.slow { stroke: var(--yellow); stroke-dasharray: 13 6 }
.platform { fill: light-dark(#fbf6e8, #2f3938); stroke: light-dark(#b8a987, #55615f) }

.name {
  fill: var(--foreground);
  font: 700 15px var(--font-heading);
  letter-spacing: 0.16em;
  text-transform: uppercase;
  text-anchor: middle;
  dominant-baseline: central;
}

.name.tight { letter-spacing: 0.02em }
