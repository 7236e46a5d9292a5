.suggestion {
  display: grid;
  grid-template-columns: repeat(auto-fit, minmax(min(20rem, 100%), 1fr));
  gap: 1.25rem 3rem;
  align-items: center;
  padding: clamp(1rem, 3vw, 1.75rem);
  border: 1px solid color-mix(in srgb, var(--open-join) 30%, transparent);
  border-radius: calc(var(--radius) * 1.5);
  background: var(--open-join-wash);
}

.suggestion .stack { --gap: 0.6rem }
.suggestion h2 { font-size: 1.9rem }

.eyebrow {
  color: color-mix(in srgb, var(--open-join) 70%, var(--foreground));
  font-size: 0.8rem;
  font-weight: 600;
  letter-spacing: 0.08em;
  text-transform: uppercase;
}

.bridge { --stone: clamp(1.9rem, 5vw, 2.75rem); display: grid; grid-template-columns: 1fr 1fr; align-items: end }

/* A stretch is a thick thread, with its range written above. Each has half of the width, for its
   chapters' names, and the crossing covers the two where they meet. */
.bank {
  grid-row: 1;
  grid-column: 2;
  padding: 0 0.4rem calc(var(--stone) + 0.2rem);
  background: linear-gradient(var(--heard) 0 0) left 0 bottom calc(var(--stone) / 2 - 0.25rem) / 100% 0.5rem no-repeat;
  font-size: 0.875rem;
  font-weight: 600;
  text-align: center;
  overflow-wrap: anywhere;
}

.bank:first-child { grid-column: 1 }

.crossing {
  z-index: 1;
  grid-area: 1 / 1 / 2 / 3;
  justify-self: center;
  display: flex;
  justify-content: space-between;
  gap: 0.3rem;
  min-width: calc(var(--stone) * 3.2);
  background: repeating-linear-gradient(90deg, var(--open-join) 0 5px, transparent 0 9px) center / 100% 4px no-repeat var(--open-join-wash);
}

.stone {
  display: grid;
  place-items: center;
  width: var(--stone);
  height: var(--stone);
  margin-inline: -1px;
  border-radius: 50%;
  background: var(--heard);
  color: var(--on-heard);
  font-size: calc(var(--stone) * 0.38);
  font-weight: 600;
}

.stone.new { border: 2px dashed var(--open-join); background: var(--card); color: inherit }

.suggestion button { border: 1px solid var(--open-join); background: var(--card) }

.open-joins li { flex-wrap: nowrap }
.open-joins small { white-space: normal }
.open-joins button { flex: none }
