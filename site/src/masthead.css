.masthead {
  display: grid;
  grid-template-columns: 1fr auto 1fr;
  align-items: center;
  gap: 0 1rem;
  padding: 0.4rem 1rem;
  border-bottom: 1px solid var(--border);
}

h1 {
  display: flex;
  align-items: center;
  gap: 0.5rem;
  min-width: 0;
  margin: 0;
  font-size: 1.45rem;
  font-style: italic;
  font-weight: 400;
}

h1 span {
  overflow: hidden;
  text-overflow: ellipsis;
  white-space: nowrap;
}

h1 :global(svg) {
  flex: none;
  color: var(--ribbon);
  fill: currentColor;
}

.tools {
  display: flex;
  grid-area: 1 / 3;
  justify-content: end;
}

.screens { border: none; box-shadow: none; }

@media (max-width: 860px) {
  .masthead { grid-template-columns: minmax(0, 1fr) auto; padding-bottom: 0; }
  .tools { grid-area: 1 / 2; }
  .screens { grid-column: 1 / -1; }
}
