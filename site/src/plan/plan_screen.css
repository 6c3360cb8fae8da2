.screen { display: grid; grid-template-columns: 20rem minmax(0, 1fr); gap: 1rem; align-items: start }
/* In a low window the heading slides off the top, so that the last slider stays in reach. */
.controls { position: sticky; top: min(1rem, 100dvh - 42rem) }
.pickers { display: grid; gap: 0.35rem }
.results { display: grid; grid-template-columns: minmax(0, 1fr); gap: 1rem }
.pair { display: grid; grid-template-columns: repeat(2, minmax(0, 1fr)); gap: 1rem }
.pair.uneven { grid-template-columns: minmax(0, 8fr) minmax(0, 5fr) }

@media (width < 76rem) {
  .pair, .pair.uneven { grid-template-columns: minmax(0, 1fr) }
}

@media (width < 56rem) {
  .screen { grid-template-columns: minmax(0, 1fr) }
  .controls { position: static }

  /* The picture goes above the sliders, and whatever changes height as they move goes below. */
  .results { display: contents }
  .picture { grid-row: 2 }
}

@media (height < 38rem) {
  .controls { position: static }
}
