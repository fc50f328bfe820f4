.purposes {
  display: grid;
  grid-template-columns: repeat(auto-fill, minmax(min(19rem, 100%), 1fr));
  gap: 1rem;
  margin-top: 1.5rem;
  padding: 0;
  list-style: none;
}

.purposes > li { margin: 0; align-content: start }
.purposes .link { align-self: start; justify-self: start }

dl { display: grid; gap: 0.35rem; margin: 0 }
dl > div { display: flex; justify-content: space-between; align-items: baseline; gap: 1rem }
dt { color: var(--muted-foreground) }
dd { margin: 0; font-variant-numeric: tabular-nums }
.available dd { font-size: 1.375rem; font-weight: 600 }
