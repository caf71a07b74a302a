.clock { font-size: 1.5rem; font-weight: 700; font-variant-numeric: tabular-nums }
