.reply,
.dish {
  min-height: 1.9rem;
  padding-block: 0;
  border-color: transparent;
  box-shadow: none;
}

.dish { width: 100%; background-color: var(--secondary); text-overflow: ellipsis; }
.unchosen { background-color: transparent; color: var(--muted-foreground); }
.attending { background-color: var(--success-soft); }
.awaited { background-color: var(--warning-soft); }
.declined { background-color: var(--secondary); }

@media (max-width: 860px) {
  .stats { grid-template-columns: repeat(3, 1fr); gap: 0.75rem; }
  .stats dt { font-size: 0.75rem; }
}
