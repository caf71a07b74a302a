.page { padding: 0 1rem 1rem }
header { min-height: 3.5rem; --gap: 0.4rem 1rem }
h1 { margin: 0 auto 0 0; font-size: 1.45rem; font-style: italic }
.standing { margin: 0; color: var(--muted-foreground); font-variant-numeric: tabular-nums }
.points { white-space: nowrap }
.report { max-width: 90rem; margin: 0.5rem auto 0; container-type: inline-size; --gap: 1rem }

@media (max-width: 1199px) {
  header { --gap: 0.4rem 0.5rem }
}

@media (max-width: 640px) {
  .page { padding: 0 0.75rem 1rem }
  header { padding: 0.4rem 0; --gap: 0.2rem 0.35rem }
  h1 { font-size: min(1.15rem, 4.6vw) }
  button { padding-inline: 0.45rem }
  .standing { font-size: 0.78rem }

  /* Beside the clock, the tally takes a second line, so that it doesn't push the map down. */
  .beside-clock { flex: 1 1 7.5rem; align-content: center; min-height: 2lh; line-height: 0.8125rem; text-align: right }
}
