.screen { display: grid; grid-template-columns: repeat(2, minmax(0, 1fr)); gap: 1rem }
.whole { grid-column: 1 / -1 }

/* A name can wrap anywhere, so a crowded table would otherwise squeeze it to one letter. */
.screen :global(td .name) { min-width: 8rem }

/* The totals have ten columns, which fit a laptop only if their headings wrap. */
.screen :global(#standings th button) { height: auto; white-space: normal; text-align: inherit }

@media (width < 56rem) {
  .screen { grid-template-columns: minmax(0, 1fr) }
}

/* On a phone the plans' totals come right after their names, with no room for the shares. */
@media (width < 44rem) {
  .screen :global(#standings :is(td, th):nth-child(2)) { display: none }
  .screen :global(td) { padding-inline: 0.5rem }
}
