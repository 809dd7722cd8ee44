textarea {
  min-height: 7rem;
  max-height: 25dvh;
}

ol {
  max-height: 22dvh;
  margin: 0;
  padding: 0.5rem 0.75rem 0.5rem 2.5rem;
  overflow: auto;
  border-radius: var(--radius);
  background: var(--floor);
  font-size: 0.875rem;
}

.last-name { text-decoration: underline; text-underline-offset: 0.2em; }
.note { margin: -0.5rem 0 0; }

.unreadable {
  max-height: 22dvh;
  padding: 0.5rem 0.75rem;
  overflow: auto;
  border-inline-start: 3px solid var(--destructive);
  border-radius: var(--radius);
  background: var(--destructive-soft);
  font-size: 0.875rem;
  overflow-wrap: anywhere;
}

.unreadable p { margin: 0; font-weight: 600; }
.unreadable ul { margin: 0; padding: 0; list-style: none; }
.unreadable li { margin-top: 0.35rem; }
.unreadable + ol { max-height: 10dvh; }
