.frame { padding-bottom: 1.5rem }
small { color: var(--muted-foreground); font-size: 0.75rem }
.unit { display: block; margin-bottom: 0.6rem }

.plot { position: relative; height: var(--chart-height, 12rem); margin-inline-start: 2.2rem }
.tick, .threshold { position: absolute; inset-inline: 0; border-top: 1px solid var(--border); pointer-events: none }
.tick.zero { border-color: var(--muted-foreground) }
.tick small { position: absolute; right: calc(100% + 0.4rem); translate: 0 -50% }
.threshold { border-top: 2px dashed var(--foreground); opacity: 0.7 }
