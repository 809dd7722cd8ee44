.who {
  display: grid;
  margin: 0 0 0.25rem;
  padding: 0.35rem 0.6rem 0.5rem;
  border-bottom: 1px solid var(--border);
}
