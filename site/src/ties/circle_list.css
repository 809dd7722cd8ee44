.circles {
  display: grid;
  grid-template-columns: repeat(auto-fill, minmax(min(100%, 16rem), 1fr));
  gap: 0.75rem;
  padding: 0;
  list-style: none;
}

.circle {
  display: grid;
  grid-template: auto 1fr / 1fr auto;
  align-items: center;
  gap: 0.25rem;
  padding: 0.75rem 0.75rem 1rem 1rem;
  border: 1px solid var(--tone-edge);
  border-radius: var(--radius);
  background: var(--tone-fill);
  color: var(--tone-ink);
  overflow-wrap: anywhere;
}

h3 { margin: 0; font-size: 1.15rem; }
h3 small { color: inherit; font-weight: 400; }
.circle button { color: inherit; }

.circle p {
  grid-column: 1 / -1;
  align-self: start;
  margin: 0;
  font-size: 0.85rem;
}
