.frame {
  overflow: hidden;
  border-radius: 10px;
  background: var(--land);
  box-shadow: 0 0 0 1px var(--border);
  user-select: none;
}

svg { display: block; width: 100%; overflow: visible; touch-action: manipulation }
