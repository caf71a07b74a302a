.diagram { position: relative; height: 100%; min-height: 9rem; border-radius: 10px; background: var(--card); box-shadow: 0 0 0 1px var(--border) }
.plot { position: absolute; top: 22px; left: 52px; width: calc(100% - 72px); height: calc(100% - 58px) }
.plot, .anchor { overflow: visible }

text { fill: var(--muted-foreground); font-size: 11px; text-anchor: middle }
.place { font: 700 13px var(--font-heading); text-anchor: end; dominant-baseline: middle }
.station { fill: var(--muted) }
.rule { stroke: var(--border) }
.now { stroke: var(--foreground) }

/* The trains' colors are too deep for thin lines on a dark ground. */
.trip, .legend { --line: light-dark(currentColor, color-mix(in oklab, currentColor 60%, white)) }
.label { fill: var(--line); font-weight: 700 }
.path, .plan { fill: none; stroke: var(--line); stroke-linejoin: round; vector-effect: non-scaling-stroke }
.path { stroke-width: 2.2 }
.plan { stroke-dasharray: 3 4; stroke-opacity: 0.6 }

.delay { fill: var(--red); fill-opacity: 0.85; stroke: var(--card) }
.meeting { fill: var(--card); stroke: var(--foreground); stroke-width: 1.5 }
.saw-by { fill: var(--yellow); scale: 1.35 }
.picking :is(.trip, .delay, .meeting):not(.picked) { opacity: 0.15 }

.legend { display: flex; flex-wrap: wrap; gap: 0.2rem 1.2rem; margin: 0; padding: 0; color: var(--muted-foreground) }
.legend li { display: flex; gap: 0.3rem; align-items: center; margin: 0 }
