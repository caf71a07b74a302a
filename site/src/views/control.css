.control { cursor: pointer; outline: none }
.halo { fill: transparent; stroke-width: 2.5 }
.control:hover .halo { fill: light-dark(#fff9, #fff3) }
.control:focus-visible .halo { stroke: var(--foreground) }

.marker { fill: none; stroke: var(--marker); stroke-width: 5; pointer-events: none }

@media (prefers-reduced-motion: no-preference) {
  .marker { animation: beckon 0.6s ease-in-out infinite alternate }
}

@keyframes beckon { to { scale: 1.25 } }
