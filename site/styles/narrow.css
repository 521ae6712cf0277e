/* In a narrow window, each line gets the whole width, under its clerk's card. */
@media (width < 62rem) {
  .lane { grid-template: "clerk end" minmax(5rem, auto) "room room" / minmax(0, 1fr) 6rem; }
  .clerk { gap: 0.1rem; padding-block: 0.2rem; }
  .sum { font-size: 0.85rem; line-height: 1.3; }
  .stopwatch strong { font-size: 1.3rem; }
}

@media (width < 40rem) {
  .masthead h1 { width: 100%; }
  .herald { grid-template: minmax(5.5rem, auto) 3.2rem / auto 1fr; }
  .announcement { grid-area: 1 / 1 / 2 / 3; }
  .announcement h2 { font-size: 1.25rem; }
  .announcement p { font-size: 0.85rem; }
  .clock { width: 2.6rem; }

  /* The picture shrinks to half its size here, and the counts still have to be read. */
  .scroll-count { font-size: 24px; }
}
