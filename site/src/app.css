.page { padding: 0 1rem 1rem }
header { min-height: 3.5rem; --gap: 0.4rem 1rem }
h1 { margin: 0 auto 0 0; font-size: 1.45rem; font-style: italic }
.standing { margin: 0; color: var(--muted-foreground); font-variant-numeric: tabular-nums }
.report { max-width: 90rem; margin: 0.5rem auto 0; container-type: inline-size; --gap: 1rem }

@media (max-width: 640px) {
  .page { padding: 0 0.75rem 1rem }
  header { padding: 0.4rem 0; --gap: 0.2rem 0.35rem }
  h1 { font-size: 1.15rem }

  /* The tally takes a second line beside the title, so it never pushes the map down. */
  .standing { flex: 1 1 8.25rem; font-size: 0.78rem; line-height: 1; text-align: right }
  .badge { padding-block: 0; border: 0; font-size: inherit; line-height: 1 }
}
