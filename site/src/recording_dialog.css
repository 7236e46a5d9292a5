.verse-range { display: grid; grid-template-columns: repeat(2, minmax(0, 1fr)); gap: 0.5rem 1rem }
.verse-range.runs-on { grid-template-columns: minmax(0, 2fr) minmax(0, 1fr) }
.verse-range:not(.runs-on) .chapter-field { grid-column: span 2 }

/* It has its room before a chapter is chosen, so that the fields below it don't move. */
.last-verse { display: block; min-height: 1lh; margin-block-start: 0.25rem }

.effect { --gap: 0.5rem }
