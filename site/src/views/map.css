.frame {
  display: grid;
  align-items: center;
  overflow: clip;
  border-radius: 10px;
  background: var(--land);
  box-shadow: 0 0 0 1px var(--border);
  user-select: none;
}

svg { width: 100%; max-height: var(--map-height, max(30rem, 100dvh - 16.5rem)); overflow: visible; touch-action: manipulation }

/* A map that's turned loses some of the land at each end, so that it fits under the answer line.
   On a short screen it scrolls, since it would be too small to tap. */
.turned {
  position: relative;
  width: 100%;
  max-height: max(42rem, 100dvh - 8rem);
  aspect-ratio: 620 / 1240;
  container-type: size;
}

/* Nothing on a replay is tapped, so it shrinks to fit under its controls. */
.turned[inert] { max-height: calc(100dvh - 8rem) }

.turned svg {
  position: absolute;
  top: 50%;
  left: 50%;
  width: calc(100cqh * 1290 / 1240);
  max-width: none;
  max-height: none;
  translate: -50% -50%;
  rotate: 90deg;
}
