section { display: grid; gap: 0.7rem }

p { display: flex; justify-content: space-between; align-items: center; margin: 0 }
b { font-variant-numeric: tabular-nums }
small { color: var(--muted-foreground) }

.bar {
  display: flex;
  height: 0.9rem;
  overflow: hidden;
  border-radius: 1rem;
  background: repeating-linear-gradient(115deg, var(--grass) 0 3px, transparent 3px 7px);
  box-shadow: inset 0 0 0 1px var(--border);
}
.bar span { background: var(--hue) }

.slider { display: grid; gap: 0.1rem }
.slider input { --primary: var(--hue); --ring: var(--hue); width: 100%; margin: 0; accent-color: var(--hue) }
.pace { --hue: var(--foreground) }
.name { display: flex; align-items: center; gap: 0.4rem; font-weight: 600 }
.hay { --hue: var(--hay) }
.rested { color: var(--muted-foreground) }
