li > div { overflow-wrap: anywhere }
.what { font-weight: 600 }
.what a { color: inherit; text-decoration: none }
.what a:hover { text-decoration: underline }
.struck .what { color: var(--muted-foreground); text-decoration: line-through var(--destructive) }
.strike { color: var(--destructive) }
