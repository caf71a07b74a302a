.clock { font-size: 1.5rem; font-weight: 700; font-variant-numeric: tabular-nums }

@media (max-width: 640px) {
  .clock { margin-right: auto; font-size: 1.1rem }
  button { padding-inline: 0.45rem }
}
