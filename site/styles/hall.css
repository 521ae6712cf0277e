/* The four lanes, each with its clerk, its room and its end. */
.hall { display: grid; gap: 6px; background: none; }

.desk-0 { --livery: #a3323a; }
.desk-1 { --livery: #34579c; }
.desk-2 { --livery: #3a7045; }
.desk-3 { --livery: #74408f; }

.lane {
  position: relative;
  display: grid;
  grid-template: "clerk room end" / 17rem minmax(0, 1fr) 9rem;
  overflow: hidden;
  border-radius: 10px;
  background: var(--cream);
  color: var(--ink);
}

.clerk {
  grid-area: clerk;
  display: grid;
  align-content: center;
  gap: 0.3rem;
  padding: 0.4rem 0.8rem;
}

.clerk h3 { margin: 0; color: var(--livery); font: 700 1.2rem var(--font-heading); }

.room {
  grid-area: room;
  display: flex;
  flex-direction: column;
  justify-content: end;
  overflow: hidden;
  background: var(--wall);
}
