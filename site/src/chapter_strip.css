.chapter {
  display: grid;
  gap: 0.6rem;
  padding: 0.9rem 1.1rem;
  border: 1px solid var(--border);
  border-radius: var(--radius);
  background: var(--card);
  color: inherit;
  text-decoration: none;
}

.chapter:hover { border-color: var(--heard) }

.strip { position: relative; margin-block-start: 0.3rem; height: 0.8rem; border-radius: 1rem; background: var(--unheard) }
.bar { position: absolute; inset-block: 0; min-width: 3px; border-radius: 1rem; background: var(--heard) }

/* The pin is thin, and its head is above the strip, so that it can't hide a short stretch. */
.mark {
  position: absolute;
  inset-block: -0.3rem 0;
  width: 2px;
  translate: -50%;
  background: var(--open-join);
  outline: 1px solid var(--card);
}

.mark::before {
  content: "";
  position: absolute;
  inset: -6px -4px auto;
  height: 10px;
  border-radius: 50%;
  background: inherit;
}
