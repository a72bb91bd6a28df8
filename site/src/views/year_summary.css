.parts { display: flex; flex-wrap: wrap; gap: 1.25rem 4rem; }
dl { display: flex; flex-wrap: wrap; gap: 1rem 3rem; margin: 0; }
dt, h3 { margin: 0 0 0.3rem; color: var(--muted-foreground); font: inherit; font-size: 0.85rem; }
dd { margin: 0; color: var(--muted-foreground); font-size: 0.85rem; }
dd b { color: var(--foreground); font: 400 2.2rem/1.1 var(--font-heading); font-variant-numeric: lining-nums; }
dd b.dollars { font-size: 1.4rem; }
.firm dd b { color: var(--primary-text); font-weight: 700; }

ul { display: grid; gap: 0.4rem; margin: 0; padding: 0; list-style: none; }
li { display: flex; flex-wrap: wrap; gap: 0.2rem 0.75rem; align-items: center; margin: 0; }
button[aria-current="true"] { box-shadow: inset 0 0 0 2px var(--qualifying); }
p.muted { margin: 0; }
