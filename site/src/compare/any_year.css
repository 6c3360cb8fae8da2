.flag { margin-inline-end: 0.25em; color: var(--warning) }
.legend { margin: 0; color: var(--muted-foreground) }
