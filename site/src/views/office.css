.answer { margin: 0; padding: 0.4rem 0.75rem; border-radius: 8px; position: sticky; bottom: 0; z-index: 1; background: var(--background) }
.refusal { background: light-dark(#fbdcd5, #4b211d); font-weight: 600 }
main { display: grid; grid-template-columns: minmax(0, 1fr); gap: 0.4rem 0.8rem }

/* On a wide screen the whole desk is in view, and only the roster scrolls. The 4.5rem is the
   header and the page's bottom padding, in app.css. phones.css stops just short of this width. */
@media (min-width: 1000px) {
  main {
    grid-template: auto auto minmax(8rem, 1fr) / minmax(0, 1fr) 18rem;
    height: calc(100dvh - 4.5rem);
  }

  aside { grid-area: 1 / 2 / 4; overflow-y: auto }
}
