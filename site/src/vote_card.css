.seats { display: grid; gap: 0.5rem; margin: 0; padding: 0; list-style: none }
.seats li { display: flex; gap: 0.6rem; align-items: center; margin: 0 }
.name { margin-inline-end: auto; min-width: 0; overflow-wrap: anywhere }

.ballot { display: grid; grid-template-columns: 1fr 1fr; gap: 0.6rem }
.ballot button { min-height: 2.75rem }
.ballot [aria-pressed=true] { border-color: var(--foreground); background: var(--foreground); color: var(--background) }
