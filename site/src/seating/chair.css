text {
  text-anchor: middle;
  pointer-events: none;
}

.chair { outline: none; }
.halo { fill: none; stroke-width: 3; }
.landing .halo, .chair:focus-visible .halo { stroke: var(--ring); }
.landing .vacant { fill: var(--selected); stroke: none; }
.sitter { cursor: grab; transition: opacity 0.15s; }
.faded { opacity: 0.25; }

.vacant {
  fill: var(--floor);
  stroke: var(--input);
  stroke-width: 1.2;
  stroke-dasharray: 3 4;
}

.sitter circle {
  fill: var(--tone-fill);
  stroke: var(--tone-edge);
  stroke-width: 1.5;
}

.sitter text {
  fill: var(--tone-ink);
  font-weight: 500;
}

.baby text { font-size: 10px; }
.sitter .baby circle { fill: var(--cloth); }
.pin line { stroke: var(--foreground); stroke-width: 1.5; }
.sitter .pin circle { fill: var(--foreground); stroke: var(--cloth); }
