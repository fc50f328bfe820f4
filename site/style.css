@import "stet/look";

/* The deep red of a Methodist hymn book, on warm paper. */
@palette { color: #8c2332; gray: warm }

:root {
  --font-size: 16px;
  --font-heading: "Iowan Old Style", "Palatino Linotype", Palatino, Georgia, serif;
}

.brand { font-family: var(--font-heading) }
.short { max-width: 30rem }
.long { max-width: 42rem }
.choices { display: flex; flex-wrap: wrap; gap: 0.5rem 1.25rem; align-items: center }
.written { white-space: pre-line; overflow-wrap: anywhere }
.pair { --column-width: 11rem; --gap: 1rem }
.tight { --gap: 0.35rem }
.cost { color: var(--foreground) }
.two-up { display: grid; grid-template-columns: repeat(auto-fit, minmax(min(22rem, 100%), 1fr)); gap: 1.25rem; align-items: start }
@media print { .screen-only { display: none } }
main > .columns { --column-width: 20rem }
h1 { overflow-wrap: anywhere }

/* A sum of money in stripes, each of which grows by its share. */
.bar { display: flex; gap: 2px; height: 0.875rem; overflow: hidden; border-radius: 0.25rem; background: var(--card) }
.bar > span { flex-basis: 0; min-width: 3px }
.swatch { display: inline-block; flex: none; width: 0.7rem; height: 0.7rem; border-radius: 0.2rem }
.spent { background: light-dark(#6b625d, #a39a94) }
.set-aside { background: light-dark(#d9a437, #e2b85c) }
.free { background: light-dark(#5d8a5a, #8dbb89) }
.gift-name { min-width: 11rem; padding-block: 0.25rem }
.gift-name .bar { height: 0.3rem; max-width: 11rem; margin-top: 0.35rem }

/* Signing in */
.sign-in { width: 100%; max-width: 26rem; margin-inline: auto }
.sign-in hgroup { text-align: center }
.sign-in hgroup svg { width: 3rem; height: 3rem; margin-inline: auto; color: var(--primary-text) }
.signed-out { visibility: hidden }
.sign-in-again { width: 28rem; border: 0; background: none; box-shadow: none }
.sign-in-again[open] { display: grid; gap: 1rem }
.sign-in-again > .row { order: -1 }
.sign-in-again::backdrop { background: var(--background) }
