.masthead {
  display: grid;
  grid-template-columns: 1fr auto 1fr;
  align-items: center;
  gap: 0 1rem;
  padding: 0.4rem 1rem;
  border-bottom: 1px solid var(--border);
}

h1 {
  display: flex;
  align-items: center;
  gap: 0.5rem;
  min-width: 0;
  margin: 0;
  font-size: 1.45rem;
  font-style: italic;
  font-weight: 400;
}

h1 span {
  overflow: hidden;
  text-overflow: ellipsis;
  white-space: nowrap;
}

h1 :global(svg) {
  flex: none;
  color: var(--ribbon);
  fill: currentColor;
}

.tools {
  display: flex;
  grid-area: 1 / 3;
  justify-content: end;
}
