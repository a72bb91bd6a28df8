ol { display: grid; gap: 0.9rem; margin: 0; padding: 0; outline: none; list-style: none; }
ol:empty { display: none; }
p { margin: 0; }

.gap {
  display: grid;
  gap: 0.6rem;
  margin: 0;
  padding: 0.9rem 1rem;
  border: 1px solid var(--border);
  border-inline-start: 4px solid var(--uncertain);
  border-radius: 0.5rem;
  break-inside: avoid;
}
.gap.idle { border-inline-start-color: var(--nonqualifying); }
.gap header { display: flex; flex-wrap: wrap; gap: 0.3rem 0.75rem; align-items: baseline; justify-content: space-between; }
h3 { margin: 0; font-size: 1.02rem; }
.stake { margin-top: -0.35rem; color: var(--muted-foreground); font-size: 0.85rem; }
.stake b { color: var(--foreground); font-weight: 600; }

.break, .comparison > div { padding: 0.55rem 0.7rem; border-radius: 0.4rem; background: var(--paper); font-size: 0.88rem; }
.comparison { display: grid; grid-template-columns: 1fr 1fr; gap: 0.5rem; }
.comparison p + p { margin-top: 0.3rem; }
.comparison small { display: block; }
h4 { margin: 0 0 0.2rem; color: var(--muted-foreground); font-size: 0.7rem; letter-spacing: 0.06em; text-transform: uppercase; }

.all-clear { display: flex; gap: 0.5rem; align-items: center; padding: 1rem; border-radius: 0.5rem; background: var(--success-soft); color: var(--success); }
.choices { display: flex; flex-wrap: wrap; gap: 0.4rem; }
