.screen { display: grid; grid-template-columns: 20rem minmax(0, 1fr); gap: 1rem; align-items: start }
.controls { position: sticky; top: 1rem }
.pickers { display: grid; gap: 0.35rem }
.results { display: grid; grid-template-columns: minmax(0, 1fr); gap: 1rem }

@media (width < 56rem) {
  .screen { grid-template-columns: minmax(0, 1fr) }
  .controls { position: static }
}
