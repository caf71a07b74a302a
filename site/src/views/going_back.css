/* Where the header has no room for their words, the buttons keep just their icons. */
@media (max-width: 1199px) {
  .word { display: none }
}

@media (max-width: 640px) {
  button:has(.word) { padding-inline: 0.45rem }
}
