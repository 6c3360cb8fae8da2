.bar {
  display: flex;
  height: 0.9rem;
  overflow: hidden;
  border-radius: 1rem;
  background: repeating-linear-gradient(115deg, var(--grass) 0 3px, transparent 3px 7px);
  box-shadow: inset 0 0 0 1px var(--border);
}
.bar span { background: var(--hue) }
