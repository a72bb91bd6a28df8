header { display: flex; flex-wrap: wrap; gap: 0.75rem 1.5rem; align-items: end; justify-content: space-between; }
hgroup { flex: 1 1 22rem; }
hgroup p { margin: 0.2rem 0 0; }
#question { color: var(--foreground); font-size: 1.1rem; }
