input { --primary: var(--hue); --ring: var(--hue); width: 100%; margin: 0; accent-color: var(--hue) }
