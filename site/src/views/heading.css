header { display: flex; flex-wrap: wrap; gap: 0.75rem 1.5rem; align-items: end; justify-content: space-between; }
hgroup { flex: 1 1 22rem; }
hgroup p { margin: 0.2rem 0 0; }
#question { color: var(--foreground); font-size: 1.1rem; }
#terms { color: var(--muted-foreground); font-size: 0.88rem; }
button:not(.primary) { border: 1px solid var(--border); background: var(--card); }
button:not(.primary):hover { background: var(--secondary); }

@media (max-width: 40rem) {
  .row { display: grid; flex: 1; grid-template-columns: 1fr 1fr; }
  .primary { grid-column: 1 / -1; }
}
