/* The report is drawn as an unrolled scroll. A wide one has the terms in its margin. */
.parchment {
  display: grid;
  grid-template-columns: minmax(0, 1fr);
  align-items: start;
  gap: 1.5rem 2.5rem;
  max-width: 46rem;
  margin: 1.25rem auto;
  padding: 1.5rem clamp(1rem, 4vw, 2.5rem);
  border-block: 12px solid #94623c;
  border-radius: 10px;
  background: var(--cream);
  color: var(--ink);
}

@media (width >= 62rem) {
  .parchment:has(.terms) { grid-template-columns: minmax(0, 6fr) minmax(0, 5fr); max-width: 72rem; }
}

.report, .margin { display: grid; grid-template-columns: minmax(0, 1fr); gap: 0.9rem; }
.report:focus-visible { outline: none; }

.parchment :is(h2, h3, p, dl) { margin: 0; }
.parchment h2 { font: 700 2rem/1.1 var(--font-heading); }
.parchment h3 { font: 700 1.15rem var(--font-heading); }
.report > header { display: flex; align-items: center; justify-content: space-between; gap: 0.5rem; margin-bottom: -0.4rem; }
.scope { color: #7d4d26; font: 700 1.15rem var(--font-heading); }
.report .forming { padding-left: 0.7rem; border-left: 4px solid var(--gold); font-weight: 700; }

.gauge header { display: flex; align-items: baseline; gap: 0.6rem; margin-bottom: 0.2rem; }
.gauge p { display: grid; grid-template-columns: 7rem 1fr 4.2rem; align-items: center; gap: 0.5rem; }
.gauge b { text-align: right; }
.gauge svg { width: 100%; height: 0.8rem; border-radius: 4px; background: var(--wall); fill: #b79a70; }
.gauge .followed svg { fill: #34579c; }
.gauge.over .followed svg { fill: var(--loss); }
.cost { margin-left: auto; text-align: right; color: var(--faded-ink); }

@media (width < 30rem) {
  .gauge header { display: grid; grid-template-columns: 1fr auto; align-items: center; gap: 0 0.6rem; }
  .gauge button { grid-area: 1 / 2 / 3; }
  .cost { margin: 0; text-align: left; }
}

/* The tables are written on the parchment, and close enough to fit a phone. */
.parchment tr { --row-background: var(--cream); }
.parchment :is(th, td) { min-width: 0; padding-inline: 0 0.6rem; border-color: #dcc59c; background: var(--cream); }
.parchment :is(th, td):last-child { padding-inline: 0.4rem 0; }
.parchment button.small { background: var(--wall); color: var(--ink); }
.parchment button.small:hover { background: #dcc59c; }

@media (width < 24rem) {
  .parchment :is(th, td) { font-size: 0.8rem; }
  .afternoons :is(th, td) { padding-inline: 0 0.3rem; }
  .parchment td button.small { padding-inline: 0.35rem; }
}

.terms header { display: flex; align-items: center; justify-content: space-between; margin-bottom: 0.5rem; }
.terms button.choice[aria-current="true"] { background: var(--ink); color: var(--cream); }
.terms nav { flex-wrap: nowrap; justify-content: center; gap: 0; margin-top: 0.4rem; }
.terms nav > * { flex: 0 1 2.25rem; min-width: 0; padding-inline: 0; }

/* A repeated tap on Start over must never land on Erase, which opens to the right of the window's
   middle. So Start over keeps to the left half, or in a wide report to the far right. */
.parchment footer button { max-width: calc(50% - 1rem); white-space: normal; }

@media (width >= 62rem) {
  .parchment:has(.terms) footer { justify-content: end; }
}

/* A page that's been pinched larger pans to the question, and can still put Erase under the finger.
   So at first it takes no tap or click. */
dialog.confirm .danger { animation: out-of-reach 1.2s; }
@keyframes out-of-reach { from, to { filter: opacity(0.5); pointer-events: none; } }
