#shelf { grid-column: 1 / -1; display: flex; flex-wrap: wrap; justify-content: space-between; gap: 0.5rem 1rem }
.plans, .actions { display: flex; flex-wrap: wrap; align-items: center; gap: 0.4rem }

.plans button { max-width: 100%; border: 1px solid var(--border); border-radius: 2rem; background: var(--card); white-space: normal; overflow-wrap: anywhere }
.plans button[aria-pressed="true"] { border-color: var(--primary); background: var(--selected); color: var(--primary-text) }
.plans small { color: inherit; font-weight: 400 }

/* One row that scrolls, so that "(changed)" can't push the sliders down from under a finger. */
@media (width < 56rem) {
  .plans { flex-wrap: nowrap; width: 100%; padding-block: 0.15rem; overflow-x: auto }
  .plans > *, .plans button { flex: none; white-space: nowrap }
  .muted:not(:only-child) { display: none }
}
