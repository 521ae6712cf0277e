/* In a narrow window, each line gets the whole width, under its clerk's card, which is one row.
   The picture gets what's left of the window's height, so that all four lanes are in view. */
@media (width < 62rem) {
  .hall {
    /* This is the masthead, the announcement, the gaps between lanes and a little to spare. */
    --surround: 10.25rem;
    --card: 2.4rem;
    --floor: 0.8rem;
    --picture: calc((100dvh - var(--surround)) / 4 - var(--card) - var(--floor));
    gap: 4px;
  }

  .lane { grid-template: "clerk end" minmax(var(--card), auto) "room room" / minmax(0, 1fr) 5rem; }
  .clerk { gap: 0.1rem; padding: 0.2rem 0.5rem; }
  .clerk:has(.ledger) { grid-template-columns: 4.8rem minmax(0, 1fr); align-items: center; padding-right: 0; }
  .clerk h3 { font-size: 1rem; }
  .ledger { height: 1.9rem; }
  .ledger .blocks { height: 0.9rem; }
  .took { line-height: 1rem; }
  .sum { font-size: 0.85rem; line-height: 1.3; }

  .join { min-height: 2rem; padding: 0 1.1rem; font-size: 1rem; }
  .stopwatch { font-size: 0.78rem; line-height: 1.2; }
  .stopwatch strong { font-size: 1.05rem; }

  .scene { width: min(100%, clamp(360px, var(--picture) * 590 / 116, 800px)); }
  .floor { height: var(--floor); }
  .trail .blocks { height: 0.6rem; }

  /* The picture can shrink to half its size here, and the counts still have to be read. */
  .scroll-count { font-size: 24px; }

  .masthead { padding: 0.15rem 0; }
  .announcement h2 { font-size: 1.25rem; }
  .announcement p { font-size: 0.85rem; }
  .clock { width: 2.6rem; }
}

/* On a phone, the heading is beside the buttons, and the sentence is under them, by the clock. */
@media (width < 40rem) {
  .masthead { display: grid; grid-template: auto auto / 1fr auto; gap: 0 1rem; }
  .masthead h1 { font-size: 1.1rem; line-height: 1.1; }
  .masthead > span { grid-row: 2; font-size: 0.8rem; line-height: 1.2; }
  .masthead > :last-child { grid-area: 1 / 2 / 3; }

  .herald {
    grid-template: minmax(3.1rem, auto) auto auto / auto 1fr auto;
    align-content: start;
    gap: 0 0.5rem;
    padding-bottom: 0.3rem;
  }

  .announcement { display: grid; grid-area: 1 / 1 / 4 / 4; grid-template: subgrid / subgrid; align-items: center; }
  .announcement h2 { grid-column: 1 / 3; font-size: 1.1rem; line-height: 1.1; }
  .announcement > :is(p, .forming) { grid-column: 2 / 4; }
  .announcement p { margin: 0; font-size: 0.8rem; }
  .clock { grid-area: 2 / 1; width: 2.2rem; }
  .herald .actions { grid-area: 1 / 3; }
  .actions button { padding-inline: 0.7rem; font-size: 0.95rem; }
}
