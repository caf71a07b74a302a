.frame {
  display: grid;
  align-items: center;
  overflow: clip;
  border-radius: 10px;
  background: var(--land);
  box-shadow: 0 0 0 1px var(--border);
  user-select: none;
}

svg { width: 100%; max-height: max(30rem, 100dvh - 16.5rem); overflow: visible; touch-action: manipulation }

/* On a phone that's held upright, the map is turned on its side to keep it big enough to tap. */
@media (max-width: 640px) and (orientation: portrait) {
  .playable { position: relative; aspect-ratio: 620 / 1290 }

  .playable svg {
    position: absolute;
    top: 50%;
    left: 50%;
    width: calc(100% * 1290 / 620);
    max-width: none;
    max-height: none;
    translate: -50% -50%;
    rotate: 90deg;
  }
}
