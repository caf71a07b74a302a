.ground { fill: var(--land) }
.contour { fill: light-dark(#8da05a1f, #7fae8a0d); stroke: light-dark(#8d814a4d, #8fb59a24) }
.shore { fill: light-dark(#bfdcdc, #1b3945); stroke: light-dark(#f3eed6, #27393a); stroke-width: 5 }
.water { fill: light-dark(#add2d8, #18323f) }
.trees { fill: light-dark(#7f9f6c, #2e4b3d) }
.portal { fill: light-dark(#857d70, #5c6462); stroke: light-dark(#554f46, #0d1212); stroke-linejoin: round }
.lake { fill: light-dark(#4a7f8c, #6b9aab); font: italic 15px var(--font-heading); text-anchor: middle }

.compass {
  fill: var(--muted-foreground);
  stroke: var(--land);
  stroke-width: 5;
  paint-order: stroke;
  font: 700 13px var(--font-heading);
  letter-spacing: 0.16em;
  text-transform: uppercase;
}
