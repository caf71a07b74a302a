path { stroke-linecap: round; stroke-linejoin: round }

.lever circle { fill: #fffdf6; stroke: var(--ink); stroke-width: 2 }
.lever path { fill: none }
.lever .legs { stroke: #cfc8b6; stroke-width: 2 }
.lever .blade { stroke: var(--ink); stroke-width: 3.4 }
.lever.held { opacity: 0.45 }

.plate { fill: light-dark(#23282a, #060909); stroke: light-dark(#23282a, #73807e); stroke-width: 3; paint-order: stroke }
.lamp { fill: var(--red); transition: fill 0.15s }
.slow .lamp { fill: var(--yellow) }
.clear .lamp { fill: var(--green) }
.arm { stroke: var(--ink); stroke-width: 2.6; transition: rotate 0.2s }
.slow .arm { rotate: -45deg }
.clear .arm { rotate: -90deg }

/* A signal glows while a train is waiting for it. */
.awaited { fill: var(--red); opacity: 0.4; pointer-events: none }

@media (prefers-reduced-motion: no-preference) {
  .awaited { animation: glow 0.8s ease-in-out infinite alternate }
}

@keyframes glow { to { opacity: 0.08 } }
