.marks { pointer-events: none; }
text { text-anchor: middle; }

.mark { --alarm: var(--warning-mark); }
.grave { --alarm: var(--destructive); }
.ring { fill: none; stroke: var(--alarm); stroke-width: 1.5; }
.open .ring { stroke-width: 3.5; }
.flag { fill: var(--alarm); stroke: var(--floor); stroke-width: 1.5; }
.mark text { fill: var(--floor); font-size: 12px; font-weight: 700; }

.feud {
  fill: none;
  stroke: var(--alarm);
  stroke-width: 2.5;
  stroke-dasharray: 2 6;
  stroke-linecap: round;
}

.arrival circle { fill: var(--primary); stroke: var(--primary-text); stroke-width: 2; }
marker path { fill: var(--primary-text); }
.arrival text { fill: var(--primary-foreground); font-weight: 600; }
.arrow { fill: none; stroke: var(--primary-text); stroke-width: 3; stroke-linecap: round; }
