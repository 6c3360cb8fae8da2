section :global(tr:has([aria-current])), section :global(tr:has([aria-current]) + tr:has(.forced)) { --row-background: var(--secondary) }
section :global(tr:has(.dzud)), section :global(tr:has(.dzud) + tr:has(.forced)) { --row-background: var(--selected) }
button.link { min-width: 2rem; justify-content: end; gap: 0.25rem }
small { color: var(--muted-foreground) }

/* A year's forced sales hang from its own row, with no line between them. */
section :global(tr:has(.forced) :is(td, th)) { height: auto; padding-top: 0; color: var(--destructive) }
section :global(tr:has(+ tr .forced) :is(td, th)) { border-bottom-color: transparent }
