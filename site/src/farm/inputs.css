.figures { display: grid; gap: 0.4rem }
.figure { display: grid; grid-template-columns: minmax(0, 1fr) 9.5rem; align-items: center; gap: 0.1rem 0.6rem; font-weight: 400 }
input { width: 100%; min-width: 0; text-align: end; font-variant-numeric: tabular-nums }
.unit { flex: none; min-width: 2.5rem; color: var(--muted-foreground); font-size: 0.8rem }
small.danger { display: block; grid-column: 1 / -1; color: var(--destructive); white-space: normal }
