.answer { margin: 0; padding: 0.4rem 0.75rem; border-radius: 8px; position: sticky; bottom: 0; z-index: 1; background: var(--background) }
.refusal { background: light-dark(#fbdcd5, #4b211d); font-weight: 600 }
main { display: grid; grid-template-columns: minmax(0, 1fr); gap: 0.4rem 0.8rem }

/* On an upright phone the map fills the screen, so the answer has a place of its own above it.
   That has room for the longest, so the map doesn't jump under a finger. */
@media (max-width: 640px) and (orientation: portrait) {
  .answer {
    position: static;
    order: -1;
    align-content: center;
    min-height: 3lh;
    padding: 0 0.5rem;
    font-size: 0.85rem;
    line-height: 1rem;
  }
}

/* On a phone that's on its side, the map has all the height that's left by the header, the answer
   and any advice. The answer has room for the longest here too. */
@media (max-width: 999px) and (max-height: 640px) and (orientation: landscape) {
  main { --map-height: calc(100dvh - 5rem); row-gap: 0 }
  .lesson { --map-height: calc(100dvh - 7.875rem) }

  .answer {
    position: static;
    align-content: center;
    min-height: 2lh;
    margin: 2px 0;
    padding: 0 0.5rem;
    font-size: 0.85rem;
    line-height: 1rem;
  }
}

/* On a wide screen the whole desk is in view, and only the roster scrolls. */
@media (min-width: 1000px) {
  main {
    grid-template: auto auto minmax(8rem, 1fr) / minmax(0, 1fr) 18rem;
    height: calc(100dvh - 4.5rem);
  }

  aside { grid-area: 1 / 2 / 4; overflow-y: auto }
}
