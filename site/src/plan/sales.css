section :global(tr:has([aria-current])) { --row-background: var(--secondary) }
section :global(tr:has(.dzud)) { --row-background: var(--selected) }
button.link { min-width: 2rem; justify-content: end; gap: 0.25rem }
.forced { display: block; color: var(--destructive); white-space: normal }
