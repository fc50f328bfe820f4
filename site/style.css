@import "stet/look";

/* Welsh slate blue on warm paper. Red is kept for money that's short. */
@palette { color: #2b4c7e; gray: warm }

:root {
  --font-size: 16px;
  --font-heading: "Iowan Old Style", "Palatino Linotype", Palatino, Georgia, serif;
}

h1, h2, .brand { font-family: var(--font-heading) }
h1, h2 { overflow-wrap: anywhere }
h2 { font-size: 1.3rem }
section > :is(h2, header) { margin-bottom: 0.9rem }
main > hgroup { margin-bottom: 1.5rem }
.own-account { color: inherit; text-decoration: none }

/* Layout */
main > .columns { --column-width: 20rem }
.two-up {
  display: grid;
  grid-template-columns: repeat(auto-fit, minmax(min(22rem, 100%), 1fr));
  gap: 1.25rem;
  align-items: start;
}
.short { max-width: 30rem }
.long { max-width: 42rem }
.pair { --column-width: 11rem; --gap: 1rem }
@media print { .screen-only { display: none } }

/* Text and forms */
.choices { display: flex; flex-wrap: wrap; gap: 0.5rem 1.25rem; align-items: center }
label + .choices { padding-inline-start: 1.75rem }
.written { white-space: pre-line; overflow-wrap: anywhere }
.cost { color: var(--foreground) }
.minutes + form { margin-top: 1.5rem }

/* A sum of money in stripes, each of which grows by its share. */
.bar { display: flex; gap: 2px; height: 0.875rem; overflow: hidden; border-radius: 0.25rem; background: var(--card) }
.bar > span { flex-basis: 0; min-width: 3px }
.swatch { display: inline-block; flex: none; width: 0.7rem; height: 0.7rem; border-radius: 0.2rem }
.spent { background: light-dark(#6b625d, #a39a94) }
.set-aside { background: light-dark(#d9a437, #e2b85c) }
.free { background: light-dark(#5d8a5a, #8dbb89) }
.gift-name { min-width: 11rem; padding-block: 0.25rem }
.gift-name .bar { height: 0.3rem; max-width: 11rem; margin-top: 0.35rem }

/* Signing in */
.doorway { padding: 10vh 1rem 2rem }
.sign-in { width: 100%; max-width: 26rem; margin-inline: auto }
.sign-in hgroup { text-align: center }
.sign-in hgroup svg { width: 3rem; height: 3rem; margin-inline: auto; color: var(--primary-text) }
.signed-out { visibility: hidden }
.sign-in-again { width: 28rem; border: 0; background: none; box-shadow: none }
.sign-in-again[open] { display: grid; gap: 1rem }
.sign-in-again > .row { order: -1 }
.sign-in-again::backdrop { background: var(--background) }

/* A dialog that's drawn in a table's cell would otherwise take that cell's layout of text. */
td dialog { text-align: start; white-space: normal }

/* On paper, the statement's seven columns have to fit across an upright sheet. */
@media print {
  .by-gift table { font-size: 0.8rem }
  .by-gift :is(th, th *, .wrap) { min-width: 0; white-space: normal }
}
