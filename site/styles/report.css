/* The report is drawn as an unrolled scroll. */
.report {
  display: grid;
  gap: 0.9rem;
  max-width: 46rem;
  margin: 1.25rem auto;
  padding: 1.5rem clamp(1rem, 4vw, 2.5rem);
  border-block: 12px solid #94623c;
  border-radius: 10px;
  background: var(--cream);
  color: var(--ink);
}

.report :is(h2, h3, p, dl) { margin: 0; }
.report h2 { font: 700 2rem/1.1 var(--font-heading); }
.report h3 { font: 700 1.15rem var(--font-heading); }

.gauge header { display: flex; align-items: baseline; justify-content: space-between; }
.gauge p { display: grid; grid-template-columns: 7rem 1fr 4.2rem; align-items: center; gap: 0.5rem; }
.gauge b { text-align: right; }
.gauge svg { width: 100%; height: 0.8rem; border-radius: 4px; background: var(--wall); fill: #b79a70; }
.gauge .followed svg { fill: #34579c; }
.gauge.over .followed svg { fill: var(--loss); }
.cost { color: var(--faded-ink); }
