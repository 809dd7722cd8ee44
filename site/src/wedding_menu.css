.sample {
  display: flex;
  align-items: center;
  justify-content: center;
  gap: 1rem;
  padding: 0.35rem 1rem;
  background: var(--selected);
  font-size: 0.875rem;
}

.sample button { flex: none; }
