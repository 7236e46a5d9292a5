.thread { flex: none; width: 1.6rem; height: 0.35rem }
.joined { background: var(--heard) }

.open {
  background: linear-gradient(90deg, transparent 20%, var(--open-join) 0 80%, transparent 0) 0 / 7px round;
}

.neighbor, .legend span { display: inline-flex; align-items: center; gap: 0.4rem }
.neighbor { color: var(--muted-foreground); font-size: 0.85rem }
.neighbor .missing { background: var(--unheard) }
.legend { --gap: 0.5rem 1rem; font-size: 0.85rem }

.whole-chapters { display: flex; flex-wrap: wrap; gap: 0.5rem 0; padding: 0; list-style: none }
.whole-chapters li { position: relative; display: flex; align-items: center; max-width: 100%; margin: 0 }
.whole-chapters li > .thread { width: 7px }

/* The next one that's drawn isn't the next in the Quran, so their threads mustn't meet. */
.apart { padding-inline-end: 0.9rem }
