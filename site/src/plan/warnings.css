ul { display: grid; gap: 0.3rem; margin: 0; padding: 0.6rem 0.8rem; border-radius: var(--radius); background: var(--warning-soft) }
li { display: flex; gap: 0.5rem; margin: 0 }
li :global(svg) { flex: none; margin-top: 0.2em; color: var(--warning) }
