dl { display: grid; grid-template-columns: repeat(4, minmax(0, 1fr)); gap: 0.8rem 1rem; margin: 0 }
dt, dd { margin: 0; font-size: 0.85rem; font-weight: 400 }
dt, dd:last-child:not([class]) { color: var(--muted-foreground) }
dt + dd { font-size: 1.55rem; font-weight: 650; line-height: 1.25; font-variant-numeric: tabular-nums }
small { color: var(--muted-foreground) }

@media (width < 44rem) {
  dl { grid-template-columns: repeat(2, minmax(0, 1fr)) }
}
