.recipe { display: grid; gap: 0.15rem; min-width: 11rem; padding-block: 0.3rem }
small { color: var(--muted-foreground) }

.overgrazes, .without { display: flex; gap: 0.4rem; color: var(--warning); white-space: normal }
.without { color: var(--destructive) }
:is(.overgrazes, .without) :global(svg) { flex: none; margin-top: 0.2em }
