@import "stet/look";

@palette { color: #3f6b52; gray: warm }

:root {
  --font-heading: "Iowan Old Style", "Palatino Linotype", Palatino, Georgia, "Liberation Serif", serif;
  --radius: 10px;
  --floor: light-dark(#f6f1e7, #1d1c19);
  --cloth: light-dark(#fffefb, #2e2c27);
  --cloth-edge: light-dark(#dccfb4, #4b463b);
  --ribbon: light-dark(#d3b87c, #7c6a3e);
}

/* A circle's color. Every shade of it is worked out from one hue. */
[class*="tone-"] {
  --chroma: 1;
  --tone-fill: light-dark(
    oklch(0.925 calc(0.045 * var(--chroma)) var(--hue)),
    oklch(0.34 calc(0.055 * var(--chroma)) var(--hue))
  );
  --tone-edge: light-dark(
    oklch(0.72 calc(0.09 * var(--chroma)) var(--hue)),
    oklch(0.56 calc(0.09 * var(--chroma)) var(--hue))
  );
  --tone-ink: light-dark(
    oklch(0.33 calc(0.07 * var(--chroma)) var(--hue)),
    oklch(0.93 calc(0.03 * var(--chroma)) var(--hue))
  );
}

.tone-0 { --hue: 80; --chroma: 0.1; }
.tone-1 { --hue: 305; }
.tone-2 { --hue: 55; }
.tone-3 { --hue: 145; }
.tone-4 { --hue: 5; }
.tone-5 { --hue: 250; }
.tone-6 { --hue: 195; }
.tone-7 { --hue: 100; }

/* Only seven pale hues can be told apart, so the rest are strong. */
.tone-8, .tone-9, .tone-10, .tone-11, .tone-12, .tone-13, .tone-14, .tone-15, .tone-16 {
  --tone-fill: light-dark(oklch(0.76 0.14 var(--hue)), oklch(0.5 0.14 var(--hue)));
  --tone-edge: light-dark(oklch(0.56 0.14 var(--hue)), oklch(0.72 0.14 var(--hue)));
  --tone-ink: light-dark(oklch(0.24 0.05 var(--hue)), oklch(0.98 0.01 var(--hue)));
}

.tone-8 { --hue: 268; }
.tone-9 { --hue: 105; }
.tone-10 { --hue: 22; }
.tone-11 { --hue: 185; }
.tone-12 { --hue: 345; }
.tone-13 { --hue: 142; }
.tone-14 { --hue: 62; }
.tone-15 { --hue: 228; }
.tone-16 { --hue: 305; }

.app {
  display: flex;
  flex-direction: column;
  height: 100dvh;
}

.screen {
  flex: 1;
  min-height: 0;
  margin: 0;
  padding: 0;
  overflow: auto;
}

.flow hgroup h2 { font-size: 1.75rem; }
.flow .columns > section { border-top: none; padding-top: 0; }
dialog h2 { font-size: 1.3rem; }

.panel-heading {
  display: flex;
  align-items: center;
  justify-content: space-between;
  gap: 0.5rem;
  min-height: 3.25rem;
  padding-top: 0.5rem;
}

h2,
h3 { font-family: var(--font-heading); }

.panel-heading h2 {
  margin: 0;
  font-size: 1.25rem;
}

.panel-heading .badge { font-family: var(--font-sans); }

.note {
  margin: 0 0 0.75rem;
  font-size: 0.825rem;
  color: var(--muted-foreground);
}

/* The button at the far end of a dialog's footer, such as Remove. */
footer .apart { margin-inline-end: auto; }

/* Two fields side by side. */
.pair {
  display: grid;
  grid-template-columns: 1fr 1fr;
  gap: 0.75rem;
}

/* A field that can't go inside its label. */
.field {
  display: grid;
  gap: 0.375rem;
}

/*
 * Notes about feuds must never be printed. So on paper the whole app is hidden, with its dialogs,
 * menus and toasts, and only the sheet shows. Anything new belongs inside .app.
 */
@media screen {
  .on-paper { display: none; }
}

@media print {
  @page { margin: 14mm; }
  .app { display: none !important; }
}
