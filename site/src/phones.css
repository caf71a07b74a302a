/* How a shift is laid out on a phone. The parts share the screen's height, so they're all here, and
   not in their views' sheets. Those load later, so each rule begins with .page to outrank theirs. */

/* A turned map has the screen's height, less what's above it on an upright phone: a header of two
   rows, the answer line and a gap. In a rewind, the replay's controls fit in the same room. */
.page {
  --upright-answer: 3rem;
  --above-turned-map: calc(4.6rem + var(--upright-answer) + 0.4rem);
}

/* A phone is any window that's narrow, or that's low and too narrow to have the roster beside the
   map, which office.css does from 1000px. A script can't share this test, so `upright_phone` in
   views/map.stet repeats its first half. Change them together. */
@media (max-width: 640px), (max-width: 999px) and (max-height: 640px) and (orientation: landscape) {
  /* The badge fits in the tally's line, so it doesn't make the header taller. */
  .page .standing .badge { display: inline; vertical-align: baseline; padding-block: 0; border: 0; font-size: inherit; line-height: inherit }

  /* The answer has a place of its own, with room for the longest, so the map doesn't jump under a
     finger. That's three lines on an upright phone, and two on one that's on its side. */
  .page .answer { position: static; align-content: center; padding: 0 0.5rem; font-size: 0.85rem; line-height: 1rem }
  .page .coach h2 { display: none }
  .page .advice { font-size: 0.85rem }

  /* Upright, the map is turned to fill the screen, under the answer line. */
  @media (orientation: portrait) {
    .page .answer { order: -1; min-height: var(--upright-answer) }

    /* The lesson's advice stays in view over the foot of the screen, so its ring is scrolled clear. */
    .page .coach { position: fixed; inset: auto 0.3rem 0; z-index: 2; padding: 0.6rem }
    .page .advice { min-height: 2lh }
    html:has(.coach) { scroll-padding-block: 3rem 12rem }

    /* The replay takes the desk's place, so that its map is just as large. */
    .page .rewind { width: 100%; max-width: none; height: 100%; max-height: none; padding: 0.5rem 0.75rem; border: 0; border-radius: 0 }
  }

  /* On its side, the map has all the height that's left by the header, the answer and any advice. */
  @media (orientation: landscape) {
    .page {
      --low-header: 2.75rem;
      --low-answer: 2rem;
      --low-advice: 2.75rem;

      /* This is the 2px above and below the answer, which the advice has below it too. */
      --clearance: 0.125rem;
      --around-map: calc(var(--low-header) + var(--low-answer) + 2 * var(--clearance));
    }

    .page .office { --map-height: calc(100dvh - var(--around-map)); row-gap: 0 }
    .page .office.lesson { --map-height: calc(100dvh - var(--around-map) - var(--low-advice) - var(--clearance)) }
    .page .answer { min-height: var(--low-answer); margin: 2px 0 }

    /* A shift's header is one low row. */
    .page .at-work { flex-wrap: nowrap; height: var(--low-header); min-height: 0; padding: 0; white-space: nowrap; --gap: 0.35rem }
    .page .at-work h1 { font-size: 1.1rem }
    .page .at-work button { min-width: 0; min-height: 2rem; padding: 0 0.55rem; font-size: 0.85rem }
    .page .beside-clock { flex: 1; font-size: 0.78rem; line-height: 0.8125rem; text-align: right; white-space: normal }

    /* That row has no room for the title here, so only a screen reader gets it. */
    @media (max-width: 759px) {
      .page .at-work h1 { position: absolute; clip-path: inset(50%) }
      .page .beside-clock { text-align: left }
    }

    /* The lesson's advice is a strip under the answer line. */
    .page .coach { position: relative; display: grid; grid-template-columns: minmax(0, 1fr) auto; align-items: center; min-height: var(--low-advice); margin-top: 0; padding: 0 0.3rem 3px 0.5rem; overflow: clip }
    .page .coach progress { position: absolute; bottom: 0; left: 0; height: 3px }
    .page .advice { min-height: 0; line-height: 1rem }
    .page .coach button { align-self: center; width: 10.5rem; min-height: 2rem; padding: 0; font-size: 0.85rem }
  }
}
