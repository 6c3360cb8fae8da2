section :global(:is(td, th):first-child) { text-align: start }
section :global(.input) { width: 4.6rem; margin-inline-start: auto }
small { color: var(--muted-foreground); font-style: italic }
section :global(table) { width: 100%; table-layout: fixed }
section :global(th:first-child) { width: 40% }
