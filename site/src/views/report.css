/* The diagram has no size of its own, and leaves room below it for the zoom buttons. */
.chart { width: 100cqw; height: clamp(22rem, 64dvh, 42rem); padding: 1px 1px 3.2rem }
.keys { justify-content: space-between }
.picker { --gap: 0.3rem }
.picker button { border: 0; color: #fff; font-weight: 700 }
.picker [aria-pressed="true"] { box-shadow: 0 0 0 2px var(--background), 0 0 0 4px var(--foreground) }

.details { display: grid; grid-template-columns: minmax(0, 1fr); gap: 1.5rem; align-items: start }

/* Beside the replay, the table of delays still has room for its buttons. */
@media (min-width: 1200px) {
  .details { grid-template-columns: minmax(0, 1fr) minmax(44.5rem, 1fr) }
}

/* Where there's room, the legend goes beside the zoom buttons. */
@media (min-width: 1000px) {
  .keys { position: relative; background: var(--background); width: calc(100% - 9rem); margin: -3.6rem 0 0.6rem }
}
