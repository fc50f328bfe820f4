.recorded { padding: 0.6rem 0.8rem; border-radius: var(--radius); background: var(--muted); font-size: 0.875rem }
ul { margin: 0.25rem 0 0; padding: 0; list-style: none; overflow-wrap: anywhere }
