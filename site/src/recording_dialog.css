.verse-range { display: grid; grid-template-columns: repeat(2, minmax(0, 1fr)); gap: 1rem }
.effect { --gap: 0.5rem }
