@import "stet/look";

/* The deep red of a Methodist hymn book, on warm paper. */
@palette { color: #8c2332; gray: warm }

:root {
  --font-size: 16px;
  --font-heading: "Iowan Old Style", "Palatino Linotype", Palatino, Georgia, serif;
}

.brand { font-family: var(--font-heading) }
.short { max-width: 30rem }
.long { max-width: 42rem }
.choices { display: flex; flex-wrap: wrap; gap: 0.5rem 1.25rem; align-items: center }
.written { white-space: pre-line; overflow-wrap: anywhere }
h1 { overflow-wrap: anywhere }

/* Signing in */
.sign-in { width: 100%; max-width: 26rem; margin-inline: auto }
.sign-in hgroup { text-align: center }
.sign-in hgroup svg { width: 3rem; height: 3rem; margin-inline: auto; color: var(--primary-text) }
.signed-out { visibility: hidden }
.sign-in-again { width: 28rem; border: 0; background: none; box-shadow: none }
.sign-in-again[open] { display: grid; gap: 1rem }
.sign-in-again > .row { order: -1 }
.sign-in-again::backdrop { background: var(--background) }
