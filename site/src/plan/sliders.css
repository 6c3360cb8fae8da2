section { display: grid; gap: 0.7rem }

p { display: flex; justify-content: space-between; align-items: center; margin: 0 }
b { font-variant-numeric: tabular-nums }
small { color: var(--muted-foreground) }

.slider { display: grid; gap: 0.1rem }
.pace, .thinning { --hue: var(--foreground) }
.name { display: flex; align-items: center; gap: 0.4rem; font-weight: 600 }
.hay { --hue: var(--hay) }
.rested { color: var(--muted-foreground) }
