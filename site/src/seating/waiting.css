.waiting {
  flex: 1;
  padding: 0 1rem 1rem;
  transition: background 0.15s;
}

.receiving { background: var(--selected); }

ul {
  display: grid;
  gap: 0.5rem;
  margin: 0;
  padding: 0;
  list-style: none;
  outline: none;
}

.party {
  display: grid;
  grid-template-columns: 1fr auto;
  border: 1px solid var(--border);
  border-radius: var(--radius);
  background: var(--card);
  user-select: none;
}

.party:hover { border-color: var(--input); }
.lifted { border-color: var(--ring); background: var(--selected); }

.grip {
  display: flex;
  align-items: center;
  justify-content: start;
  gap: 0.25rem;
  width: 100%;
  padding: 0.5rem 0.6rem 0.35rem 0.4rem;
  font-size: 0.875rem;
  font-weight: 500;
  text-align: start;
  white-space: normal;
  overflow-wrap: anywhere;
  cursor: grab;
}

.grip :global(svg) { flex: none; color: var(--muted-foreground); }

.suggest { margin: 0.2rem; }

.names {
  grid-column: 1 / -1;
  display: flex;
  flex-wrap: wrap;
  align-items: baseline;
  gap: 0.3rem;
  padding: 0 0.6rem 0.55rem 1.65rem;
}

.name {
  padding: 0.15rem 0.6rem;
  border: 1px solid var(--tone-edge);
  border-radius: 1rem;
  background: var(--tone-fill);
  color: var(--tone-ink);
  font-size: 0.8rem;
  cursor: grab;
}

.name small { color: inherit; }
.faded { opacity: 0.3; }
