@import "stet/look";

@palette { color: #1f5f9e; gray: warm }

:root {
  --radius: 0.55rem;
  --font-heading: "Iowan Old Style", "Palatino Linotype", Palatino, Georgia, "Liberation Serif", serif;

  --felt: light-dark(#f4efe4, #171614);
  --goats: light-dark(#c96a1b, #e8924a);
  --sheep: light-dark(#21857f, #4fb8b0);
  --cattle: light-dark(#96344a, #dd7f94);
  --horses: light-dark(#4d56a8, #949ce6);
  --grass: light-dark(#8fa653, #6d8240);
  --hay: light-dark(#b08a14, #d9b648);
  --goats-pale: light-dark(#edb985, #8f5e33);
  --hay-pale: light-dark(#ebdba2, #655728);
  --lacking: light-dark(#c9372c, #f0776c);
  --savings: light-dark(#4c8a4f, #7dbb80);
  --costs: light-dark(#b3ada1, #69645b);
  --ice: light-dark(#4a9be033, #6db4f033);

  --plan-1: light-dark(#7c766b, #aaa497);
  --plan-2: light-dark(#cf3f8c, #f07fbb);
  --plan-3: light-dark(#1679d1, #62b0f5);
  --plan-4: light-dark(#4f9422, #8fcf5f);
  --plan-5: light-dark(#b08a14, #d9b648);
  --plan-6: light-dark(#8a45cf, #bf8ff2);

  /* The picture of the pasture, which is at night in dark mode. */
  --summer-sky: light-dark(#cfe6f5, #18263d);
  --summer-mountains: light-dark(#a3bbd1, #2b3a55);
  --summer-hills: light-dark(#bccb94, #2f3d30);
  --summer-ground: light-dark(#e1e4b0, #333d27);
  --winter-sky: light-dark(#b4c1cf, #1d2630);
  --winter-mountains: light-dark(#d3dce6, #35424f);
  --winter-hills: light-dark(#e4ecf4, #3c4a59);
  --winter-ground: light-dark(#f1f6fb, #465666);
}

html, body { background: var(--felt) }

/* Whatever stands for a species takes its color from --hue. */
.species-goats { --hue: var(--goats) }
.species-sheep { --hue: var(--sheep) }
.species-cattle { --hue: var(--cattle) }
.species-horses { --hue: var(--horses) }

.page { max-width: 84rem; margin-inline: auto; padding: 1rem clamp(0.6rem, 2vw, 1.5rem) 3rem }

.masthead { display: flex; flex-wrap: wrap; justify-content: space-between; align-items: end; gap: 0.5rem 2rem; margin-bottom: 1rem }
.masthead h1 { margin: 0; font-size: clamp(1.5rem, 4vw, 2rem) }
.masthead p { margin: 0; color: var(--muted-foreground) }

h2 { margin: 0; font-family: var(--font-heading); font-size: 1.25rem }
dialog h2 { margin: revert-layer }

.panel {
  --background: var(--card);

  display: grid;
  grid-template-columns: minmax(0, 1fr);
  align-content: start;
  gap: 0.9rem;
  padding: 1rem;
  border: 1px solid var(--border);
  border-radius: calc(var(--radius) * 1.5);
  background: var(--card);
}
.panel > header { display: flex; flex-wrap: wrap; justify-content: space-between; align-items: center; gap: 0.2rem 1rem }
.panel > header > p { flex-basis: 100%; margin: 0; color: var(--muted-foreground) }

.animal { width: 1.5em; height: 1.5em; flex: none; color: var(--hue); vertical-align: middle }

/* The tables are short and full of numbers, so they're set closer than the package's own. */
.panel :is(td, th) { height: 2.1rem; padding: 0.2rem 0.5rem }
.panel th { white-space: normal }
.panel tr { --row-background: var(--card) }

@media (width < 30rem) {
  .panel table { font-size: 0.8rem }
  .panel :is(td, th) { padding-inline: 0.2rem }
}
