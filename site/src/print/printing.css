.printing {
  display: grid;
  grid-template-columns: 19rem minmax(0, 210mm);
  justify-content: center;
  align-items: start;
  gap: 2.5rem;
  min-height: 100%;
  padding: 2rem clamp(1rem, 3vw, 2rem);
  background: var(--floor);
}

h2 { margin: 0; font-size: 1.75rem; }
.choices { display: grid; gap: 0.4rem; }

.choice {
  display: grid;
  justify-content: start;
  gap: 0;
  padding: 0.6rem 0.85rem;
  border: 1px solid var(--border);
  border-radius: var(--radius);
  background: var(--card);
  text-align: start;
}

.choice[aria-pressed="true"] { border-color: var(--ring); background: var(--selected); }
.card { padding: 0.85rem; }
.card p { margin: 0; }
.outdated { margin: 0; padding-inline-start: 1.1rem; font-size: 0.875rem; }

.preview {
  min-height: 24rem;
  padding: min(14mm, 5vw);
  background: #fff;
  box-shadow: 0 2px 16px #0002;
}

.nothing {
  margin-top: 7rem;
  color: #6b665c;
  text-align: center;
}

@media (max-width: 860px) {
  .printing { grid-template-columns: minmax(0, 1fr); gap: 1rem; }
}
