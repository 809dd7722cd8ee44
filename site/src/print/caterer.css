.caterer { color: #000; font-size: 10.5pt; line-height: 1.35; overflow-wrap: anywhere; }
p { margin: 0; }

.totals { display: flex; flex-wrap: wrap; gap: 1mm 9mm; margin-bottom: 2mm; font-size: 12pt; }
.total b { font-size: 16pt; }

.part { margin-top: 6mm; break-inside: avoid; }
.unseated { break-inside: auto; }
.title { border-bottom: 1px solid #000; font-size: 14pt; font-weight: 700; break-after: avoid; }
.counts { margin: 1mm 0 2mm; break-after: avoid; }

/* A drawing stands beside its lines, unless it's a long table that leaves them too little room. */
.seating { display: flex; flex-wrap: wrap; align-items: start; gap: 2mm 6mm; }
.lines { flex: 1 1 110mm; min-width: 0; }
svg { max-width: 56mm; height: auto; }
.lengthwise svg { max-width: 100%; }
.outline { fill: none; stroke: #000; stroke-width: 2; }
text { fill: #000; font: 700 28px var(--font-sans); text-anchor: middle; }

.line {
  display: flex;
  align-items: baseline;
  gap: 2mm;
  padding: 0.6mm 0;
  border-bottom: 1px dotted #999;
  break-inside: avoid;
}

.change { padding: 1mm 0; border-bottom: 1px dotted #999; break-inside: avoid; }
.change .line { border-bottom: none; }
.state { flex: 0 0 11mm; }
.place { flex: 0 0 min(36mm, 25%); }
.number { flex: 0 0 6mm; }
.details { display: flex; flex: 1; flex-wrap: wrap; align-items: baseline; gap: 0 3mm; min-width: 0; }
.who { flex: 0 1 46mm; }
.meal { min-width: min(28mm, 100%); }

/* Printers leave out backgrounds, so a note stands out by its frame and its weight. */
.diet { padding: 0 1.5mm; border: 1.5pt solid #000; white-space: pre-wrap; }
