ol { display: grid; gap: 1rem; margin: 0; padding: 0; list-style: none }
li { display: grid; grid-template-columns: auto minmax(0, 1fr); gap: 0.75rem; align-items: start; margin: 0 }
p { margin: 0; overflow-wrap: anywhere }
.outcome { background: var(--muted); color: var(--primary-text) }
