.bars { position: absolute; inset: 0; display: flex }

.year { position: relative; flex: 1; min-width: 0; height: 100%; padding: 0; border-radius: 0; cursor: pointer }
.year.dzud { background: var(--ice) }
.year:hover .part { filter: brightness(1.1) }

.part { position: absolute; inset-inline: 16%; transition: top 0.2s, bottom 0.2s }
.dot {
  position: absolute;
  left: 50%;
  width: 0.75rem;
  height: 0.75rem;
  translate: -50% 50%;
  border: 2px solid var(--card);
  border-radius: 50%;
  background: var(--foreground);
  transition: bottom 0.2s;
}

small {
  position: absolute;
  top: calc(100% + 0.2rem);
  left: 50%;
  width: 1.4rem;
  translate: -50%;
  border-radius: 0.4rem;
  color: var(--muted-foreground);
  font-size: 0.75rem;
  line-height: 1.25rem;
  text-align: center;
}
.shown small { background: var(--foreground); color: var(--card) }
.today { cursor: auto }
.today small { width: auto }

@media (width < 44rem) {
  .today small { translate: -70% }
}
