.bill { padding-top: 1rem; border-top: 1px solid var(--border) }
p { overflow-wrap: anywhere }
.refund { padding: 0.8rem; border-radius: var(--radius); background: var(--muted) }
