.verdict { display: flex; gap: 0.5rem; font-weight: 600 }
.verdict :global(svg) { flex: none; margin-top: 0.2em }
h3 { margin-bottom: -0.4rem; font: 600 0.875rem var(--font-sans); color: var(--muted-foreground) }

.lines, .moves { display: grid; gap: 0.5rem; margin: 0; padding: 0; list-style: none }
.lines li, .sum { display: flex; gap: 0.6rem; align-items: baseline; margin: 0 }
.lines a { min-width: 0; overflow-wrap: anywhere }
.number { margin-inline-start: auto }
.sum { padding-top: 0.6rem; border-top: 1px solid var(--border); font-weight: 600 }
.moves li { margin: 0; padding: 0.6rem 0.8rem; border-radius: var(--radius); background: var(--muted) }

.stripe-0 { background: light-dark(#2b4c7e, #8fb0e0) }
.stripe-1 { background: light-dark(#5fa8ad, #4f979c) }
.stripe-2 { background: light-dark(#7a5a8c, #bb9dcc) }
.stripe-3 { background: light-dark(#c98a6b, #b57757) }
.stripe-4 { background: light-dark(#9db4d6, #5c76a0) }

.plain-list { margin: 0.25rem 0 0; padding: 0; list-style: none }
