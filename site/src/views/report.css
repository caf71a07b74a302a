.chart { height: clamp(20rem, 58dvh, 40rem) }
.keys { justify-content: space-between }
.picker { --gap: 0.3rem }
.picker button { border: 0; color: #fff; font-weight: 700 }
.picker [aria-pressed="true"] { box-shadow: 0 0 0 2px var(--background), 0 0 0 4px var(--foreground) }

.details {
  display: grid;
  grid-template-columns: repeat(auto-fit, minmax(min(36rem, 100%), 1fr));
  gap: 1.5rem;
  align-items: start;
}
