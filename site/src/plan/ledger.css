.sales { display: grid; grid-template-columns: repeat(auto-fit, minmax(9.5rem, 1fr)); gap: 1rem }
.sale { display: flex; flex-direction: column; gap: 0.3rem; padding-top: 0.5rem; border-top: 3px solid var(--hue) }

h3 { display: flex; align-items: center; gap: 0.4rem; margin: 0; font-family: inherit; font-size: 1rem }
h4 { margin: 0; font-family: inherit; font-size: inherit }
ul { margin: 0; padding: 0; list-style: none }
ul:empty { display: none }
li { margin: 0 }
small { margin-top: auto; color: var(--muted-foreground) }

section :global(tbody tr:not(:has(~ tr td + td)) :is(td, th)) { font-weight: 650 }
