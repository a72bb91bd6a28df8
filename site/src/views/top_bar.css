.bar { display: flex; flex-wrap: wrap; gap: 0.25rem 1rem; align-items: center; justify-content: space-between; padding-bottom: 0.6rem; border-bottom: 1px solid var(--nonqualifying); }
.name { display: flex; gap: 0.5rem; align-items: center; margin: 0; color: var(--primary-text); }
.name b { font: 700 1.1rem var(--font-heading); }
.name span { margin-inline-start: 0.4rem; color: var(--muted-foreground); font-size: 0.88rem; }
.tools { display: flex; gap: 0.15rem; }
