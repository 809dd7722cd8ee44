.legend {
  display: flex;
  flex-wrap: wrap;
  justify-content: center;
  gap: 0.15rem 1rem;
  margin: 0;
  padding: 0.5rem 1rem 0.75rem;
  list-style: none;
  font-size: 0.8rem;
  color: var(--muted-foreground);
}

li::before {
  content: "";
  display: inline-block;
  width: 1em;
  height: 1em;
  margin-inline-end: 0.4em;
  vertical-align: -0.15em;
  border: 1.5px solid var(--tone-edge);
  border-radius: 50%;
  background: var(--tone-fill);
}
