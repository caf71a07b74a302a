section { margin: 1px 1px 0.5rem; border-color: var(--marker); --gap: 0.6rem }
h2, p { margin: 0 }
h2 { font-size: 1.25rem }
progress, button { width: 100% }

/* The button stays in one place, however long the advice is. */
.advice { min-height: 4lh; font-size: 0.95rem }

/* On an upright phone, where the roster is below the map, the advice has to stay in view. */
@media (max-width: 640px) and (orientation: portrait) {
  section { position: fixed; inset: auto 0.3rem 0; z-index: 2; padding: 0.6rem }
  h2 { display: none }
  .advice { min-height: 2lh; font-size: 0.85rem }
}

/* On a phone that's on its side, it's a strip under the answer line. */
@media (max-width: 999px) and (max-height: 640px) and (orientation: landscape) {
  section { position: relative; display: grid; grid-template-columns: minmax(0, 1fr) auto; align-items: center; min-height: 2.75rem; margin-top: 0; padding: 0 0.3rem 3px 0.5rem; overflow: clip }
  h2 { display: none }
  progress { position: absolute; bottom: 0; left: 0; height: 3px }
  .advice { min-height: 0; font-size: 0.85rem; line-height: 1rem }
  button { align-self: center; width: 10.5rem; min-height: 2rem; padding: 0; font-size: 0.85rem }
}
