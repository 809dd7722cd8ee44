.awaited {
  padding: 0 1rem 1rem;
  border-top: 1px solid var(--border);
}

ul {
  display: grid;
  gap: 0.75rem;
  margin: 0;
  padding: 0;
  list-style: none;
  outline: none;
}

li {
  display: flex;
  flex-wrap: wrap;
  gap: 0.25rem;
  font-size: 0.875rem;
}

span:not(.badge) { width: 100%; overflow-wrap: anywhere; }
