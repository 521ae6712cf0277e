/* The four lanes, each with its clerk, its room and its end. */
.hall { display: grid; gap: 6px; background: none; }

.desk-0 { --livery: #a3323a; }
.desk-1 { --livery: #34579c; }
.desk-2 { --livery: #3a7045; }
.desk-3 { --livery: #74408f; }

.lane {
  position: relative;
  display: grid;
  grid-template: "clerk room end" / 17rem minmax(0, 1fr) 9rem;
  overflow: hidden;
  border-radius: 10px;
  background: var(--cream);
  color: var(--ink);
}

.clerk {
  grid-area: clerk;
  display: grid;
  align-content: center;
  gap: 0.3rem;
  padding: 0.4rem 0.8rem;
}

.clerk h3 { margin: 0; color: var(--livery); font: 700 1.2rem var(--font-heading); }

.room {
  grid-area: room;
  display: flex;
  flex-direction: column;
  justify-content: end;
  overflow: hidden;
  background: var(--wall);
}

.lane.chosen { outline: 3px solid var(--gold); }
.lane-end { grid-area: end; display: grid; place-items: center; }

.join {
  min-height: 2.75rem;
  padding-inline: 1.3rem;
  border: 0;
  background: var(--livery);
  color: #fff;
  font-size: 1.05rem;
  font-weight: 700;
}

.join:disabled { opacity: 0.25; }

/* The whole lane is the button's target, and shows where the player would stand. */
.join:enabled::after { content: ""; position: absolute; inset: 0; cursor: pointer; }
.lane:has(.join:enabled:is(:hover, :focus-visible)) { outline: 3px solid var(--gold); }
.lane:has(.join:is(:hover, :focus-visible)) .tempted { opacity: 1; }

/* The look scales a pressed button, which would shrink that target to the button in mid-click. */
.join:active { scale: none; }

.stopwatch {
  display: grid;
  place-content: center;
  place-self: stretch;
  color: var(--faded-ink);
  text-align: center;
}

.stopwatch strong { font: 700 1.6rem/1.1 var(--font-heading); font-variant-numeric: tabular-nums; }
.stopwatch.arrived { background: #e6d5b0; color: var(--ink); }
.stopwatch.first { background: var(--win); color: #fff; }

.nameplate { display: flex; flex-wrap: wrap; align-items: center; justify-content: space-between; gap: 0 0.5rem; }
.lure { padding: 0.1rem 0.6rem; border-radius: 1rem; background: var(--livery); color: #fff; font-size: 0.8rem; font-weight: 700; }
.sum { display: grid; margin: 0; font-size: 0.95rem; }
.sum i { display: inline-block; width: 0.7em; height: 0.7em; margin-right: 0.4em; border-radius: 3px; }
