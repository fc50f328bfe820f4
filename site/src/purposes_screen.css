.purposes {
  display: grid;
  grid-template-columns: repeat(auto-fill, minmax(min(19rem, 100%), 1fr));
  gap: 1rem;
  padding: 0;
  list-style: none;
}

.purposes > li { margin: 0; align-content: start }
.purposes .link { align-self: start; justify-self: start }
