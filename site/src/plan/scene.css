figure {
  --sky: var(--summer-sky);
  --mountains: var(--summer-mountains);
  --hills: var(--summer-hills);
  --ground: var(--summer-ground);

  position: relative;
  margin: -1rem -1rem 0;
  overflow: hidden;
  border-radius: calc(var(--radius) * 1.5 - 1px) calc(var(--radius) * 1.5 - 1px) 0 0;
  background: var(--sky);
  transition: background 0.6s;
}
figure.dzud {
  --sky: var(--winter-sky);
  --mountains: var(--winter-mountains);
  --hills: var(--winter-hills);
  --ground: var(--winter-ground);
}

svg { display: block; width: 100% }
figcaption { position: absolute; inset: 0.6rem 1rem auto; display: grid; color: var(--foreground); font-size: inherit }
figcaption strong { font-family: var(--font-heading); font-size: 1.4rem; line-height: 1.2 }
small { display: block; margin-top: -1px; position: relative; padding: 0 0.8rem 0.3rem; background: var(--ground); text-align: end; transition: background 0.6s }

.sky, .mountains, .hills, .ground { transition: fill 0.6s }
.sky { fill: var(--sky) }
.mountains { fill: var(--mountains) }
.hills { fill: var(--hills) }
.ground { fill: var(--ground) }
.peaks { fill: light-dark(#f6fafd, #8797b0) }
.sun { fill: light-dark(#fbeab0, #dfe3ea); transition: opacity 0.6s }
.dzud .sun, .dzud .tuft { opacity: 0.2 }

.felt { fill: light-dark(#fffdf6, #cfcabb); stroke: #a89f8a }
.ropes { fill: none; stroke: #a89f8a }
.door { fill: #d2531f }
.pipe { stroke: #5d574c; stroke-width: 2.5 }
.smoke { fill: none; stroke: #fff; stroke-width: 3; stroke-linecap: round; opacity: 0.7 }
.haystack { fill: #dcb94a; stroke: #a98718 }
.tuft { fill: none; stroke: var(--grass); stroke-width: 1.6; stroke-linecap: round }

.grazer { color: var(--hue); transition: translate 0.5s, color 0.9s, opacity 0.9s }
.grazer.lost { color: light-dark(#6d7f92, #b9c6d4); opacity: 0.25 }

.snowfall { fill: #fff; opacity: 0.85; animation: fall 7s linear infinite }
@keyframes fall { to { translate: 0 290px } }

@media (prefers-reduced-motion: reduce) {
  .snowfall { animation: none }
  .grazer { transition: none }
}

@media (width < 72rem) {
  figcaption { position: static; padding: 0.6rem 1rem 0 }
  figcaption span { min-height: 2lh }
}
