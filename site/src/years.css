.picker { display: grid; grid-template-columns: 8rem repeat(10, minmax(0, 1fr)) 5.2rem; gap: 0.25rem; align-items: center }
.label { color: var(--muted-foreground) }

button { min-width: 0; padding-inline: 0; gap: 0.25rem; justify-content: center }
button[aria-pressed="true"] { border-color: transparent; background: var(--foreground); color: var(--background) }
.dzud button[aria-pressed="true"] { background: var(--primary); color: var(--primary-foreground) }

@media (width < 44rem) {
  .picker { grid-template-columns: repeat(10, minmax(0, 1fr)); gap: 0.15rem }
  .label { grid-area: 1 / 1 / 2 / 8 }
  .last { grid-area: 1 / 8 / 2 / 11 }
  button:not(.last) :global(svg) { display: none }
}
