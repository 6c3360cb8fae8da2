.name { display: inline-flex; align-items: center; gap: 0.4rem; font-weight: 600; white-space: normal; overflow-wrap: anywhere }
.stroke { flex: none; width: 1rem; border-top: 3px solid }
.dotted { border-top-style: dotted }
