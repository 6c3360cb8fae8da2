article.panel { gap: 1.6rem; padding: clamp(1rem, 3vw, 2rem) }
article.panel > header { display: grid; justify-content: start }
header p, section ul { max-width: 46rem }
ol { display: grid; grid-template-columns: repeat(auto-fit, minmax(14rem, 1fr)); gap: 0.8rem; margin: 0; padding: 0; list-style: none }
ol li { display: grid; align-content: start; gap: 0.5rem; margin: 0; padding: 1rem; border-radius: var(--radius); background: color-mix(in srgb, var(--season) 14%, var(--card)) }
ol li:nth-child(1) { --season: var(--plan-3) }
ol li:nth-child(2) { --season: var(--grass) }
ol li:nth-child(3) { --season: var(--hay) }
ol li:nth-child(4) { --season: var(--goats) }
h3 { display: flex; align-items: center; gap: 0.4rem; margin: 0; font-size: 1.15rem }
p { margin: 0 }
ul { display: grid; gap: 0.4rem; margin: 0.6rem 0 0; padding-inline-start: 1.1rem }
