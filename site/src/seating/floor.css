.floor {
  container-type: inline-size;
  display: flex;
  flex-direction: column;
  height: 100%;
  min-width: 0;
  background: var(--floor);
}

.drawing {
  position: relative;
  flex: 1;
  min-height: 0;
}

.plan {
  width: 100%;
  height: 100%;
  padding-bottom: 2rem; /* The zoom buttons go here. */
  overflow: visible;
  user-select: none;
}

#room { fill: none; }

.toolbar {
  display: flex;
  align-items: center;
  gap: 0.5rem;
  min-height: 3.25rem;
  padding: 0.5rem 1rem 0;
  font-size: 0.875rem;
}

.prompt {
  flex: 1;
  margin: 0;
  padding: 0.35rem 0.75rem;
  border-radius: var(--radius);
  background: var(--primary);
  color: var(--primary-foreground);
}

.segmented { margin-inline-end: auto; }

.finder {
  flex: 1 1 7rem;
  min-width: 0;
  max-width: 13rem;
  min-height: 1.75rem;
  padding-block: 0;
}

.bare {
  display: grid;
  place-content: center;
  justify-items: center;
  gap: 0.75rem;
  height: 100%;
  padding: 1rem;
  text-align: center;
}

.bare > * { margin: 0; }

@container (max-width: 30rem) {
  /* A search that's under way stays in sight, since it fades the other guests. */
  .finder:placeholder-shown:not(:focus) { display: none; }
  .toolbar:has(.finder:not(:placeholder-shown)) { flex-wrap: wrap; }
}
