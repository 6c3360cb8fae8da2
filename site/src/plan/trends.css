h3 { margin: 0 0 0.3rem; color: var(--muted-foreground); font: inherit; font-size: 0.8rem }
ul { display: grid; grid-template-columns: repeat(auto-fill, minmax(9.6rem, 1fr)); gap: 0.15rem 1.2rem; margin: 0; padding: 0 }
li { display: flex; align-items: center; gap: 0.4rem; margin: 0; font-size: 0.85rem }
b { margin-inline-start: auto; font-variant-numeric: tabular-nums }

.swatch { flex: none; width: 0.7rem; height: 0.7rem; border-radius: 0.15rem }
.dot { border-radius: 50%; background: var(--foreground) }
.dashes { height: 0; border-top: 2px dashed var(--foreground); border-radius: 0 }

#hay { --chart-height: 15.5rem }
#balance ul { grid-template-columns: repeat(auto-fit, minmax(min(20rem, 100%), 1fr)); column-gap: 2rem }
