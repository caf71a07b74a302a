.frame {
  display: grid;
  align-items: center;
  overflow: clip;
  border-radius: 10px;
  background: var(--land);
  box-shadow: 0 0 0 1px var(--border);
  user-select: none;
}

/* Unless phones.css sets its height, it leaves a desk 16.5rem for the header, answer and diagram. */
svg { width: 100%; max-height: var(--map-height, max(30rem, 100dvh - 16.5rem)); overflow: visible; touch-action: manipulation }

/* A map that's turned loses 25 units of bare land at each end, so that it fits under the answer line.
   On a short screen it scrolls, since it would be too small to tap. map.stet gives its size. */
.turned {
  --shown-length: calc(var(--map-length) - 2 * 25);

  position: relative;
  width: 100%;
  max-height: max(42rem, 100dvh - var(--above-turned-map));
  aspect-ratio: var(--map-breadth) / var(--shown-length);
  container-type: size;
}

/* Nothing on a replay is tapped, so it shrinks to fit under its controls. */
.turned[inert] { max-height: calc(100dvh - var(--above-turned-map)) }

.turned svg {
  position: absolute;
  top: 50%;
  left: 50%;
  width: calc(100cqh * var(--map-length) / var(--shown-length));
  max-width: none;
  max-height: none;
  translate: -50% -50%;
  rotate: 90deg;
}
