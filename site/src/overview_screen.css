.flags { display: flex; flex-wrap: wrap; gap: 0.4rem; margin-top: 0.35rem }
.list a { font-weight: 500 }
section > h2:not(:first-child) { margin-top: 2rem }

.available { display: grid; gap: 0.9rem; margin: 0 0 1rem; padding: 0; list-style: none }
.available li { display: grid; grid-template-columns: 1fr auto; gap: 0.3rem 1rem; margin: 0 }
.track { grid-column: 1 / -1; height: 0.4rem; overflow: hidden; border-radius: 0.2rem; background: var(--muted) }
.track > span { display: block; height: 100% }
.agenda { flex-grow: 5 }
