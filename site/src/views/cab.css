.reach { fill: transparent }
.pin { fill: #fffdf6; stroke: var(--ink); stroke-width: 1.3 }
.coupler path { stroke: transparent; stroke-width: 3; stroke-linecap: round }
.coupler:hover path { stroke: var(--red) }

.tag { stroke: light-dark(#fffdf6, #fff6); stroke-width: 1.5 }
.glyph { fill: transparent; stroke: #fff; stroke-width: 1.8; stroke-linejoin: round }
.glyph.chosen { fill: #fff }
