/* The strips of minutes: a ledger beside each clerk, and a trail under each line. */
.tape { display: flex; margin: 0; padding: 0; list-style: none; clip-path: inset(0 var(--covered) 0 0); }
.tape li { position: relative; flex: none; margin: 0; container-type: inline-size; }

.blocks { display: flex; height: 1rem; overflow: hidden; border-radius: 4px; }
.blocks i { flex-basis: 0; box-shadow: inset -1px 0 var(--cream); }
i.greeting { background: var(--greeting); }
i.reading { background: var(--reading); }

/* A block is nothing but its color, so it keeps that. Its edge makes it plain on a light page. */
@media (forced-colors: active) {
  i.greeting, i.reading { forced-color-adjust: none; box-shadow: inset 0 0 0 1px black; }
}

.took { display: block; color: var(--faded-ink); font-size: 0.78rem; text-align: center; white-space: nowrap; }
@container (width < 2.4rem) { .took .unit { font-size: 0; } }

.ledger { height: 2.2rem; }
.floor { height: 1.15rem; padding: 0 0.5rem; background: #b79a70; }
.trail .blocks { height: 0.85rem; }
.trail .took { height: 0; overflow: hidden; }

.legend {
  display: flex;
  flex-wrap: wrap;
  gap: 0.2rem 1.4rem;
  margin: 0.7rem 0 0;
  font-size: 0.875rem;
}

.legend i { display: inline-block; width: 1.1rem; height: 0.7rem; margin-right: 0.4rem; border-radius: 3px; }

@media (prefers-reduced-motion: no-preference) {
  .running .tape { transition: clip-path var(--minute) linear; }
}
