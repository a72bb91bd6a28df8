ul { margin: 0; padding: 0; list-style: none; }
ul:empty { display: none; }
li { display: grid; grid-template-columns: 6.2rem 1fr; gap: 0.75rem; margin: 0; padding-block: 0.6rem; border-top: 1px solid var(--border); }
li:last-child { padding-bottom: 0; }
p { margin: 0; }
li p + p { margin-top: 0.3rem; }
.worth { color: var(--uncertain-ink); font-size: 0.88rem; }
