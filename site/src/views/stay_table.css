.unsettled { color: var(--uncertain-ink); font-weight: 600; }
