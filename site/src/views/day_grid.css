.months { display: grid; gap: 3px; }
.month { display: grid; grid-template-columns: 3.7rem repeat(31, minmax(0, 1fr)) 1.8rem; column-gap: 2px; align-items: center; font-size: 0.75rem; }
.heading { color: var(--muted-foreground); font-size: 0.68rem; }
.firm { grid-column: 33; font-variant-numeric: tabular-nums; text-align: end; }
i { height: 1.05rem; border-radius: 2px; }
i:hover { outline: 2px solid var(--foreground); }

@media (max-width: 40rem) { .month { column-gap: 1px; } }
