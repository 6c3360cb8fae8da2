.flag { margin-inline-end: 0.25em; color: var(--warning) }
.without { color: var(--destructive) }
.legend { margin: 0; color: var(--muted-foreground) }
