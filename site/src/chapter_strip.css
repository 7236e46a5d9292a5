.chapter {
  display: grid;
  gap: 0.6rem;
  padding: 0.9rem 1.1rem;
  border: 1px solid var(--border);
  border-radius: var(--radius);
  background: var(--card);
  color: inherit;
  text-decoration: none;
}

.chapter:hover { border-color: var(--heard) }

.strip { position: relative; height: 0.8rem; border-radius: 1rem; background: var(--unheard) }
.bar { position: absolute; inset-block: 0; min-width: 3px; border-radius: 1rem; background: var(--heard) }

.mark {
  position: absolute;
  inset-block: -0.3rem;
  width: 4px;
  translate: -50%;
  border-radius: 2px;
  background: var(--open-join);
  outline: 2px solid var(--card);
}
