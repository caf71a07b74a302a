section { margin: 1px 1px 0.5rem; border-color: var(--marker); --gap: 0.6rem }
h2, p { margin: 0 }
h2 { font-size: 1.25rem }
progress, button { width: 100% }

/* The button stays in one place, however long the advice is. */
.advice { min-height: 4lh; font-size: 0.95rem }

/* Where the roster is below the map, the advice has to stay in view. */
@media (max-width: 640px) {
  section { position: fixed; inset: auto 0.3rem 0; z-index: 2; padding: 0.6rem }
  h2 { display: none }
  .advice { min-height: 2lh; font-size: 0.85rem }
}
