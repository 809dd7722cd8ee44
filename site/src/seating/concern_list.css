.concerns { padding: 0 1rem 1rem; }

ul {
  display: grid;
  gap: 0.5rem;
  margin: 0;
  padding: 0;
  list-style: none;
  outline: none;
}

.concern {
  border: 1px solid var(--border);
  border-radius: var(--radius);
  background: var(--card);
  font-size: 0.875rem;
}

.open { box-shadow: 0 2px 10px #0001; }

.headline,
.offer {
  display: flex;
  align-items: center;
  justify-content: start;
  gap: 0.6rem;
  width: 100%;
  padding: 0.6rem;
  text-align: start;
  white-space: normal;
  overflow-wrap: anywhere;
}

.headline { font-weight: 500; }

.sign {
  display: grid;
  flex: none;
  place-content: center;
  width: 2rem;
  height: 2rem;
  border-radius: 50%;
  background: var(--warning-soft);
  color: var(--warning);
}

.grave .sign { background: var(--destructive-soft); color: var(--destructive); }

.repairs {
  display: grid;
  gap: 0.4rem;
  padding: 0 0.6rem 0.5rem;
}

.repairs .note { margin: 0; }

q {
  font-family: var(--font-heading);
  font-size: 0.95rem;
  font-style: italic;
  color: var(--muted-foreground);
  overflow-wrap: anywhere;
}

.offer {
  border: 1px solid transparent;
  border-radius: calc(var(--radius) - 3px);
  background: var(--selected);
}

.offer:hover { border-color: var(--ring); }
.offer :global(svg) { flex: none; color: var(--primary-text); }
.steps { display: grid; flex: 1; gap: 0.1rem; }
.restore { margin-top: 0.75rem; font-size: 0.825rem; }

.clear {
  padding: 2rem 1rem;
  text-align: center;
  font-size: 0.875rem;
  color: var(--muted-foreground);
}

.clear :global(svg) {
  display: block;
  width: 2.5rem;
  height: 2.5rem;
  margin: 0 auto 0.5rem;
  color: var(--ribbon);
}
