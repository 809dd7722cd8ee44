.sheet {
  color: #26231d;
  font-family: var(--font-heading);
  font-size: 11pt;
}

p { margin: 0; }
small { color: inherit; }

header {
  margin-bottom: 7mm;
  padding-bottom: 6mm;
  border-bottom: 1px solid #c2a566;
  text-align: center;
}

.couple {
  font-size: 30pt;
  font-style: italic;
  line-height: 1.25;
  overflow-wrap: anywhere;
}

.greeting,
.at {
  color: #6f5d31;
  font-size: 9pt;
  letter-spacing: 0.2em;
  text-transform: uppercase;
}

.letters { columns: 68mm; column-gap: 12mm; }
.letter { padding-bottom: 2.5mm; break-inside: avoid; }
.initial { color: #8a6f2f; font-size: 14pt; break-after: avoid; }

.entry {
  display: flex;
  align-items: baseline;
  gap: 1.5mm;
  line-height: 1.4;
  break-inside: avoid;
  overflow-wrap: anywhere;
}

.leader { flex: 1; min-width: 4mm; border-bottom: 1px dotted #aaa; }

/*
 * It's the guest's name that gives way, since table 12 on two lines would read as table 1. A table
 * gets up to half the column, or somewhat more if that keeps a word whole.
 */
.entry i {
  flex: none;
  min-width: calc-size(min-content, min(size, 70%));
  max-width: 50%;
  overflow-wrap: break-word;
  text-align: end;
}

/* Two across and three down fit both A4 and US Letter. */
.cards { font-size: 0; text-align: center; }

.place-card {
  display: inline-grid;
  grid-template-rows: 40mm 40mm;
  width: min(86mm, 100%);
  margin: 0 -1px -1px 0;
  border: 1px dashed #bbb;
  vertical-align: top;
  break-inside: avoid;
}

.back,
.front {
  display: grid;
  align-content: center;
  gap: 2mm;
  padding: 0 5mm;
  overflow-wrap: anywhere;
}

.back { rotate: 180deg; border-top: 1px solid #eee; }
.guest { font-size: 21pt; font-style: italic; line-height: 1.15; }
.long .guest { font-size: 15pt; }

/* A long dish makes both halves taller, so the card still folds along its middle. */
.place-card:has(.dish) { grid-template-rows: 1fr 1fr; min-height: calc(80mm + 2px); }
.dish { font-size: 11pt; line-height: 1.2; }
