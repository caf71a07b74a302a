/* Where the header has no room for their words, the buttons keep just their icons. */
@media (max-width: 1199px) {
  .word { display: none }
}

@media (max-width: 640px) {
  button:has(.word) { padding-inline: 0.45rem }
}

/* On a short screen it's narrower, so that the whole map is in view. */
.rewind { width: min(56rem, 200dvh - 15.5rem) }

/* On an upright phone the replay takes the desk's place, so that its map is just as large. */
@media (max-width: 640px) and (orientation: portrait) {
  .rewind { width: 100%; max-width: none; height: 100%; max-height: none; padding: 0.5rem 0.75rem; border: 0; border-radius: 0 }
}
