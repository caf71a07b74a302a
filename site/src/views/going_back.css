/* Where the header has no room for their words, the buttons keep just their icons. */
@media (max-width: 1199px) {
  .word { display: none }
}

@media (max-width: 640px) {
  button:has(.word) { padding-inline: 0.45rem }
}

/* On a short screen it's narrower, so that the whole map is in view. The map is about twice as wide
   as it's high, and has the height that's left by the controls, the dialog's padding and a margin. */
.rewind {
  --around-replay: calc(3.5rem + 3.125rem + 1.125rem);

  width: min(56rem, 2 * (100dvh - var(--around-replay)));
}
