.set-aside { display: flex; flex-wrap: wrap; gap: 0.4rem 0.75rem; align-items: start; justify-content: space-between; padding: 0.55rem 0.7rem; border: 1px dashed var(--border); border-radius: 0.4rem; font-size: 0.88rem; }
h4 { margin: 0 0 0.2rem; color: var(--muted-foreground); font-size: 0.7rem; letter-spacing: 0.06em; text-transform: uppercase; }
p { margin: 0; }
b { font-weight: 600; }
