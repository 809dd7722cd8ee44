textarea {
  min-height: 7rem;
  max-height: 30dvh;
}

ol {
  max-height: 22dvh;
  margin: 0;
  padding: 0.5rem 0.75rem 0.5rem 2.5rem;
  overflow: auto;
  border-radius: var(--radius);
  background: var(--floor);
  font-size: 0.875rem;
}
