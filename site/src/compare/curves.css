section { --chart-height: 14rem }
header { min-height: 2rem }
ul { display: flex; flex-wrap: wrap; gap: 0.2rem 1rem; margin: 0; padding: 0; font-size: 0.85rem }
li { display: flex; align-items: center; gap: 0.4rem; margin: 0 }
.dashes { width: 1rem; border-top: 2px dashed var(--foreground) }
