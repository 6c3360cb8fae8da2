.years, svg { position: absolute; inset: 0; width: 100%; height: 100% }
.years { display: flex }
.year { position: relative; flex: 1 }
.year:hover { background: color-mix(in srgb, var(--foreground) 6%, transparent) }
.year.dzud { background: var(--ice) }
small { position: absolute; inset: calc(100% + 0.3rem) 0 auto; color: var(--muted-foreground); font-size: 0.75rem; text-align: center }

svg { overflow: visible; pointer-events: none }
polyline { fill: none; stroke-width: 2.5; stroke-linejoin: round; stroke-linecap: round; vector-effect: non-scaling-stroke }
.dashed { stroke-dasharray: 1 6 }

@media (width < 44rem) {
  .today small { translate: -0.7rem }
}
