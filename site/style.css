@import "stet/look";

@palette { color: #14624a; gray: warm }

/* Green is for what's joined, and amber is only ever for a join that nobody has heard. */
:root {
  --font-heading: "Iowan Old Style", "Palatino Linotype", Palatino, Georgia, "Liberation Serif", serif;
  --font-size: 0.9375rem;
  --radius: 0.625rem;
  --background: light-dark(#fbf8f1, #141613);
  --card: light-dark(#fff, #1d201c);
  --heard: light-dark(#17694f, #5fc49f);
  --on-heard: light-dark(#fff, #0b2018);
  --unheard: light-dark(#e9e3d4, #33372f);
  --open-join: light-dark(#bd6a04, #f2b04a);
  --open-join-wash: light-dark(#fdf1d8, #33280f);
}

h1 { font-size: 2.125rem }
h2 { font-size: 1.4rem }
h3 { font-size: 1.2rem }
h1, h2, h3 { font-family: var(--font-heading); overflow-wrap: anywhere }

hgroup > p:first-child { margin-block-end: 0.4rem }
.columns { --column-width: 18rem }

/* A line breaks between a passage's two ends before it breaks within a chapter's name. */
.place { display: inline-block }
.struck .place { display: inline }  /* A strike would skip a block. */
.badge:has(.place) { white-space: normal }

/* Two long names may differ only at their ends. */
[role="option"] { white-space: normal; overflow-wrap: anywhere }

.neighbors { --gap: 0.25rem 1.25rem }
.neighbors:empty { display: none }

.brand { font-family: var(--font-heading); font-size: 1.2rem }
.brand svg { flex: none; width: 2.2em; height: 1em }

.sign-in { width: 100%; max-width: 24rem; margin-inline: auto }
.signed-out { visibility: hidden }
.sign-in-again { width: 26rem; border: 0; background: none; box-shadow: none }
.sign-in-again[open] { display: grid; gap: 1rem }
.sign-in-again > .row { order: -1 }
.sign-in-again::backdrop { background: var(--background) }

/* The look prints a dialog over a white cover. What's under that would still take up sheets, and
   would be in a PDF. */
@media print {
  :has(dialog:modal) > :not(dialog:modal, :has(dialog:modal)) {
    display: none !important;
  }
}
