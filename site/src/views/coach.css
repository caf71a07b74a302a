section { margin: 1px 1px 0.5rem; border-color: var(--marker); --gap: 0.6rem }
h2, p { margin: 0 }
h2 { font-size: 1.25rem }
progress, button { width: 100% }

/* The button stays in one place, however long the advice is. */
.advice { min-height: 4lh; font-size: 0.95rem }
