.beads {
  --bead: 2.6rem;
  display: grid;
  grid-template-columns: repeat(10, minmax(0, 1fr));
  gap: 1rem 0;
  margin: 0;
  padding: 1.25rem 0.75rem;
  border: 1px solid var(--border);
  border-radius: var(--radius);
  background: var(--card);
  list-style: none;
}

@media (width < 44rem) {
  .beads { --bead: 2.4rem; grid-template-columns: repeat(5, minmax(0, 1fr)) }
}

/* Each verse draws half of the thread on either side of it, so a join shows across a row's end too. */
li { display: flex; align-items: center; margin: 0 }
li::before, li::after { content: ""; flex: 1; height: 0.45rem }
.in-joined::before, .out-joined::after, .thread { background: var(--heard) }

.in-open::before, .out-open::after, .thread.open {
  background: linear-gradient(90deg, transparent 20%, var(--open-join) 0 80%, transparent 0) 0 / 9px round;
}

.bead {
  display: grid;
  flex: none;
  place-content: center;
  width: var(--bead);
  height: var(--bead);
  min-height: 0;
  font-size: 0.9rem;
  font-variant-numeric: tabular-nums;
}

.bead, .dot { border-radius: 50%; background: var(--unheard) }
.heard { background: var(--heard); color: var(--on-heard); font-weight: 600 }
button.bead:hover, .bead[aria-pressed=true] { outline: 2px solid var(--foreground); outline-offset: 2px }

.legend { --gap: 0.5rem 1rem; margin-block-start: 0.75rem; font-size: 0.85rem }
.legend span { display: flex; align-items: center; gap: 0.4rem }
.dot { width: 0.9rem; height: 0.9rem }
.thread { width: 1.6rem; height: 0.35rem }
