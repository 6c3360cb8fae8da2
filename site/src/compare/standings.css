.recipe { display: grid; gap: 0.15rem; min-width: 11rem; padding-block: 0.3rem }
small { color: var(--muted-foreground) }
mark { margin-inline: -0.35rem; padding: 0.15rem 0.35rem; border-radius: 0.4rem; background: var(--success-soft); color: var(--success); font-weight: 650 }

.overgrazes, .without { display: flex; gap: 0.4rem; color: var(--warning); white-space: normal }
.without { color: var(--destructive) }
:is(.overgrazes, .without) :global(svg) { flex: none; margin-top: 0.2em }
