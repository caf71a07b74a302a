.roster { display: grid; gap: 0.3rem; align-content: start; margin: 0; padding: 1px; list-style: none; outline: none }
.entry { display: grid; gap: 0.1rem; margin: 0; padding: 0.45rem 0.7rem; border-radius: 8px; font-size: 0.82rem }
.entry.active { background: var(--card); box-shadow: 0 0 0 1px var(--border) }
.entry.over { opacity: 0.65 }
.entry .row { margin-top: 0.25rem }
.line { display: flex; flex-wrap: wrap; gap: 0 0.45rem; align-items: baseline }
.late, .problem { margin-left: auto; color: var(--late); font-weight: 600; font-variant-numeric: tabular-nums }

.consist { display: flex; gap: 2px; align-items: center }
.consist i { width: 12px; height: 8px; border: 1.5px solid; border-radius: 1px; background: currentColor }
.consist i:first-child { border-radius: 5px 1px 1px 5px }
.consist i.beyond { background: none }
.consist small { margin-left: 0.3rem; color: var(--muted-foreground); font-size: 0.72rem; white-space: nowrap }
