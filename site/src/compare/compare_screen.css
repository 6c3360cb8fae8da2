.screen { display: grid; grid-template-columns: repeat(2, minmax(0, 1fr)); gap: 1rem }
.whole { grid-column: 1 / -1 }

@media (width < 56rem) {
  .screen { grid-template-columns: minmax(0, 1fr) }
}
