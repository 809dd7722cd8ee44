.ghost-names {
  position: fixed;
  z-index: 10;
  translate: 16px 14px;
  padding: 0.35rem 0.8rem;
  border-radius: 1rem;
  background: var(--primary);
  color: var(--primary-foreground);
  box-shadow: 0 6px 18px #0004;
  font-size: 0.875rem;
  white-space: nowrap;
  pointer-events: none;
}

b {
  margin-inline-start: 0.5rem;
  padding: 0 0.4rem;
  border-radius: 1rem;
  background: var(--primary-foreground);
  color: var(--primary);
}
