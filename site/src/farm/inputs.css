.figures { display: grid; gap: 0.4rem }
.figure { display: flex; flex-flow: row wrap; align-items: center; gap: 0.1rem 0.6rem; font-weight: 400 }
.figure > :first-child { flex: 1 1 0 }
.figure .input { flex: none; width: 10rem }
input { width: 100%; min-width: 0; text-align: end; font-variant-numeric: tabular-nums }
.unit { flex: none; min-width: 2.5rem; color: var(--muted-foreground); font-size: 0.8rem }
/* This leaves room for a sum of ten digits. */
.unit.money { min-width: 0 }
small.danger { display: block; flex-basis: 100%; color: var(--destructive); white-space: normal }
