.points { display: grid; border: 1px solid var(--border); border-radius: 0.5rem; }
.points:empty { display: none; }
.point { display: grid; grid-template-columns: auto 1fr auto; gap: 0.6rem; align-items: center; padding: 0.35rem 0.7rem; font-weight: 400; }
.point + .point { border-top: 1px solid var(--border); }
.point input { margin: 0; }
.point small { grid-column: 3; color: var(--muted-foreground); }
.rejected .what { color: var(--muted-foreground); text-decoration: line-through; }

.preview { flex: 1 1 19rem; padding: 0.5rem 0.7rem; border-radius: 0.5rem; background: var(--paper); }
dl { display: flex; flex-wrap: wrap; justify-content: space-between; gap: 0.4rem 0.5rem; margin: 0; }
dt { color: var(--muted-foreground); font-size: 0.8rem; }
dd { margin: 0; font: 1.1rem var(--font-heading); font-variant-numeric: lining-nums; }
.preview p { margin: 0.3rem 0 0; font-size: 0.88rem; }
q { display: block; color: var(--muted-foreground); font-size: 0.8rem; font-style: italic; overflow-wrap: anywhere; }
