h3 { margin: 0.4rem 0 0; font: inherit }
small { color: var(--muted-foreground) }
.species { display: inline-flex; align-items: center; gap: 0.4rem }
