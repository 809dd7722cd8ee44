text {
  text-anchor: middle;
  pointer-events: none;
}

.top {
  fill: var(--cloth);
  stroke: var(--cloth-edge);
  stroke-width: 1.5;
}

.name {
  font-family: var(--font-heading);
  font-style: italic;
  fill: var(--foreground);
}

.free {
  font-size: 11px;
  fill: var(--muted-foreground);
}

.link {
  stroke: var(--ribbon);
  stroke-width: 22;
  pointer-events: none;
}

.vacant {
  fill: var(--floor);
  stroke: var(--input);
  stroke-width: 1.2;
  stroke-dasharray: 3 4;
}

.sitter circle {
  fill: var(--tone-fill);
  stroke: var(--tone-edge);
  stroke-width: 1.5;
}

.sitter text {
  fill: var(--tone-ink);
  font-weight: 500;
}

.baby text { font-size: 10px; }
.sitter .baby circle { fill: var(--cloth); }
.pin line { stroke: var(--foreground); stroke-width: 1.5; }
.sitter .pin circle { fill: var(--foreground); stroke: var(--cloth); }
