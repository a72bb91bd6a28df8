.summary {
  display: grid;
  grid-template-columns: auto 1fr;
  gap: 1.5rem 3rem;
  align-items: center;
}

/* The result is drawn as a passport stamp. */
.stamp {
  --ink: var(--uncertain-ink);
  display: grid;
  gap: 0.35rem;
  justify-items: center;
  min-width: 17rem;
  margin-inline-start: 0.5rem;
  padding: 1.1rem 1.25rem 0.9rem;
  border: 6px double var(--ink);
  border-radius: 1rem;
  color: var(--ink);
  text-transform: uppercase;
  rotate: -4deg;
}
.stamp[data-outcome="met"] { --ink: var(--primary-text); rotate: 3deg; }
.stamp[data-outcome="not_met"] { --ink: var(--destructive); rotate: -2deg; }
.stamp strong { font: 700 2rem/1.1 var(--font-heading); letter-spacing: 0.08em; }
.stamp span { padding-top: 0.4rem; border-top: 1px solid; font-size: 0.75rem; font-weight: 600; letter-spacing: 0.04em; }

.figures { display: grid; grid-template-columns: auto 1fr; gap: 0.6rem 2.5rem; align-items: end; }
dl { display: flex; gap: 2rem; margin: 0; }
dt { color: var(--muted-foreground); font-size: 0.85rem; }
dd { margin: 0; font: 400 3rem/1 var(--font-heading); font-variant-numeric: lining-nums; }
dd.firm { color: var(--primary-text); font-weight: 700; }
#standing { display: grid; gap: 0.15rem; justify-items: start; margin: 0 0 0.25rem; }
.alert { grid-column: 1 / -1; margin: 0; }

.meter { position: relative; display: flex; grid-column: 1 / -1; height: 1.1rem; margin-top: 0.75rem; }
.meter span { transition: width 0.25s; }
.meter b { position: absolute; inset-block: -0.35rem; border-left: 2px solid var(--foreground); }
.meter small { position: absolute; bottom: 100%; translate: -50%; color: var(--foreground); }
.legend { grid-column: 1 / -1; }
.legend .total { margin-inline-start: auto; }

@media (max-width: 52rem) {
  .summary, .figures { grid-template-columns: 1fr; }
  .stamp { justify-self: center; }
}
