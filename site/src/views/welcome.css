main { display: grid; grid-template-columns: minmax(0, 1fr); gap: 1.5rem }
h2 { margin: 0; font-size: 1.7rem; line-height: 1.15 }
p { margin: 0 }
.pitch, form { --gap: 0.75rem }
form, form > button, .pitch > button, .segmented { width: 100% }
.segmented button { flex: 1 }
.seed { display: grid; grid-template-columns: minmax(0, 1fr) auto; gap: 0.5rem; align-items: end }

@media (min-width: 1000px) {
  main { grid-template-columns: minmax(0, 1fr) 19rem }
  .guide { grid-column: 1 / 3 }
}
