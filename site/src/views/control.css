.control { cursor: pointer; outline: none }
.halo { fill: transparent; stroke-width: 2.5 }
.control:hover .halo { fill: light-dark(#fff9, #fff3) }
.control:focus-visible .halo { stroke: var(--foreground) }
