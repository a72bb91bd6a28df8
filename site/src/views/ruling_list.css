ol { outline: none; }
ol:empty { display: none; }
li { align-items: start; }
h3 { margin: 0 0 0.2rem; font-size: 1rem; }
h3 small { display: inline; color: var(--muted-foreground); font-weight: 400; }
p { margin: 0; overflow-wrap: anywhere; }
b { font-weight: 600; }
