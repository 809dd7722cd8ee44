text {
  text-anchor: middle;
  pointer-events: none;
}

.top {
  fill: var(--cloth);
  stroke: var(--cloth-edge);
  stroke-width: 1.5;
}

.name {
  font-family: var(--font-heading);
  font-style: italic;
  fill: var(--foreground);
}

.free {
  font-size: 11px;
  fill: var(--muted-foreground);
}

.link {
  stroke: var(--ribbon);
  stroke-width: 22;
  pointer-events: none;
}

.table { cursor: grab; outline: none; }
.top { transition: fill 0.15s, stroke 0.15s; }
.friendly .top { fill: var(--success-soft); stroke: var(--success-mark); }
.friendly .free { fill: var(--success); font-weight: 600; }
.tense .top { fill: var(--destructive-soft); stroke: var(--destructive); }
.tense .free { fill: var(--destructive); font-weight: 600; }
.adjoining .top { fill: var(--warning-soft); stroke: var(--warning-mark); }
.cramped { opacity: 0.5; }
.aimed .top { stroke-width: 3; }
.table:focus-visible .top { stroke: var(--ring); stroke-width: 3; }
