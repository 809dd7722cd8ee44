.checklist { color: #000; font-size: 12pt; line-height: 1.35; overflow-wrap: anywhere; }
p { margin: 0; }

.tally { margin-bottom: 2mm; font-size: 14pt; font-weight: 700; break-after: avoid; }

.thing {
  display: flex;
  align-items: baseline;
  gap: 3mm;
  padding: 2.5mm 0;
  border-bottom: 1px dotted #999;
  break-inside: avoid;
}

/* Printers leave out backgrounds, so the box is just a frame. */
.box { flex: none; align-self: start; width: 4.5mm; height: 4.5mm; margin-top: 0.5mm; border: 1pt solid #000; }
.number { flex: none; min-width: 3ch; text-align: end; }
.remarks { margin-top: 6mm; break-inside: avoid; break-before: avoid; }
