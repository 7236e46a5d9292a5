/* On a phone the buttons go below, so that there's room for who heard it and who moved it. */
li > div { flex-basis: 16rem; overflow-wrap: anywhere }
small { white-space: normal }
.what { font-weight: 600 }
.what a { color: inherit; text-decoration: none }
.what a:hover { text-decoration: underline }
.struck .what { color: var(--muted-foreground); text-decoration: line-through var(--destructive) }
.strike { color: var(--destructive) }
.line .what { color: var(--muted-foreground); font-weight: 400 }
.line-move { color: var(--foreground); font-weight: 600 }
.corrections { --gap: 0.25rem }
