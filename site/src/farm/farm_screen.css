.screen { display: grid; grid-template-columns: minmax(0, 1fr); gap: 0.8rem }
.groups { display: grid; grid-template-columns: repeat(auto-fill, minmax(min(22rem, 100%), 1fr)); gap: 1rem }
.topic { display: inline-flex; align-items: center; gap: 0.35rem }

@media (width < 30rem) {
  .topic { flex-direction: column; gap: 0; padding-bottom: 0.2rem; font-size: 0.8rem }
  .topic :global(svg) { width: 1.4rem; height: 1.4rem }
}
