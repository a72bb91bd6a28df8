@import "stet/look";

@palette { color: #17695f; gray: warm }

:root {
  --font-heading: "Iowan Old Style", "Palatino Linotype", Palatino, Georgia, "Liberation Serif", serif;
  --paper: light-dark(#f6f2e9, #151614);
  --qualifying: light-dark(#2a8577, #3da594);
  --uncertain: light-dark(#f3b73f, #d9a02f);
  --uncertain-ink: light-dark(#975a06, #f0bd5a);
  --nonqualifying: light-dark(#cdc7bb, #4d4b46);
  --track-names-width: clamp(4.2rem, 9vw, 6rem);
}

html, body { background: var(--paper); }

main {
  display: grid;
  grid-template-columns: minmax(0, 1fr);
  gap: 1.25rem;
  max-width: 78rem;
  margin-inline: auto;
  padding: 1.25rem clamp(0.75rem, 3vw, 2rem) 3rem;
}

h1 { font-size: 2rem; overflow-wrap: anywhere; }
h2 { font-family: var(--font-heading); font-size: 1.4rem; }

.sheet {
  display: grid;
  grid-template-columns: minmax(0, 1fr);
  gap: 1rem;
  align-content: start;
  padding: clamp(0.9rem, 2.5vw, 1.5rem);
  border: 1px solid var(--border);
  border-radius: 0.75rem;
  background: var(--card);
}

.halves { display: grid; grid-template-columns: repeat(auto-fit, minmax(min(28rem, 100%), 1fr)); gap: 1.25rem; align-items: start; }
.halves > .stack { display: grid; grid-template-columns: minmax(0, 1fr); gap: 1.25rem; }

.sheet tr { --row-background: var(--card); }
.sheet thead th { background: var(--card); }
@media (max-width: 40rem) { #stays :is(th, td) { padding-inline: 0.3rem; font-size: 0.78rem; white-space: normal; } }

.sheet-head { display: flex; flex-wrap: wrap; gap: 0.5rem 1rem; align-items: start; justify-content: space-between; }
.sheet-head hgroup { flex: 1 1 16rem; }
.sheet-head p { margin: 0.15rem 0 0; color: var(--muted-foreground); font-size: 0.9rem; }

.form-dialog { width: min(36rem, 100vw - 1.5rem); max-width: none; padding: 1.5rem 1.5rem 0; scroll-padding-bottom: 13rem; }
/* A form scrolls under its footer, and the scroll padding keeps a focused field clear of that. */
.form-dialog footer {
  position: sticky;
  bottom: 0;
  flex-wrap: wrap;
  align-items: center;
  margin: 0 -1.5rem;
  padding: 0.75rem 1.5rem;
  border-top: 1px solid var(--border);
  background: var(--card);
}
.form-dialog footer .alert { flex-basis: 100%; margin: 0; }
.form-dialog hgroup p { margin: 0.2rem 0 0; color: var(--muted-foreground); font-size: 0.9rem; }
.form-dialog .segmented { justify-self: start; }
.field-pair { display: grid; grid-template-columns: repeat(auto-fit, minmax(9rem, 1fr)); gap: 0.75rem; align-items: start; }
.field-pair :is(input, select) { width: 100%; }

/* Uncertain days are hatched wherever they're drawn, so that they don't depend on color. */
.is-qualifying { background: var(--qualifying); }
.is-nonqualifying { background: var(--nonqualifying); }
.is-uncertain {
  background: repeating-linear-gradient(135deg, transparent 0 3px, #fff7 3px 5px) var(--uncertain);
}

.legend {
  display: flex;
  flex-wrap: wrap;
  gap: 0.25rem 1.1rem;
  margin: 0;
  padding: 0;
  color: var(--muted-foreground);
  font-size: 0.85rem;
  list-style: none;
}
.legend li { margin: 0; }
.swatch { display: inline-block; width: 0.75rem; height: 0.75rem; margin-inline-end: 0.4rem; border-radius: 3px; vertical-align: -1px; }

.small-print { color: var(--muted-foreground); font-size: 0.82rem; text-align: center; }

@media screen { .print-only { display: none; } }
@media print {
  html, body { background: none; print-color-adjust: exact; }
  .no-print { display: none !important; }
  main { padding: 0; }
  .sheet:not(:has(#gaps), #stays), #stays tr { break-inside: avoid; }
}

.beginning { justify-items: center; padding-block: 4rem; }
.beginning ol { margin: 0; line-height: 1.9; }
