.rows { min-height: 11rem; max-height: 45vh; font: 0.82rem/1.5 ui-monospace, monospace; white-space: pre; }
