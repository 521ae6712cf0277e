/* The announcement keeps one height, so that the lanes don't move under the pointer. */
.herald {
  display: grid;
  grid-template-columns: auto 1fr auto;
  align-items: center;
  gap: 0 1rem;
  min-height: 5.75rem;
}

.announcement h2 { margin: 0; font: 700 1.5rem/1.2 var(--font-heading); }
.announcement .won { color: #9fe3ae; }
.announcement p { margin: 0.15rem 0 0; color: #dccde0; font-size: 0.95rem; line-height: 1.35; }
.announcement :is(.lost-diary, .unsaved, .forming p) { color: var(--gold); font-weight: 700; }
.unsaved { display: block; }

/* A warning can outgrow that height, but no lane can be joined by then. */
@media (width >= 40rem) {
  .announcement:has(.forming) { padding-block: 0.35rem; }
}

.actions { display: flex; align-items: center; justify-content: end; gap: 0.5rem; }
.actions button { min-height: 2.75rem; padding-inline: 1.1rem; font-size: 1rem; }
.actions button:not(.primary) { border-color: #ffffff55; background: none; color: inherit; }
.actions .skip:disabled { opacity: 0; }
.countdown { margin: 0; color: var(--gold); font: 700 1.2rem var(--font-heading); font-variant-numeric: tabular-nums; }

.tally {
  display: flex;
  flex-wrap: wrap;
  align-items: center;
  justify-content: space-between;
  gap: 0.5rem 1rem;
  margin-bottom: 0.6rem;
  padding: 0.6rem 0.8rem;
  border-radius: 10px;
  background: #ffffff14;
}

.tally p { margin: 0; color: var(--gold); font: 700 1.1rem/1.3 var(--font-heading); }

.clock { width: 3.6rem; stroke: var(--ink); stroke-linecap: round; }
.clock .face { fill: var(--cream); stroke: var(--gold); stroke-width: 4; }

@media (prefers-reduced-motion: no-preference) {
  .running .hand { transition: rotate var(--minute) linear; }
}
