.layers, .steps { margin: 0; padding: 0; list-style: none }
.layers { display: grid; gap: 1rem }
.layer { display: flex; flex-wrap: wrap; align-items: start; gap: 0.5rem 1.5rem; margin: 0; break-inside: avoid }
.layer h4 { flex-basis: 100%; margin: 0 }

svg { width: 14rem; max-height: 14rem }
.floor { fill: var(--kraft-light); stroke: var(--kraft-dark); paint-order: stroke; stroke-linejoin: round }
.beneath, .padding, .bare { vector-effect: non-scaling-stroke }
.beneath { fill: var(--kraft); fill-opacity: 0.55; stroke: var(--kraft-dark); stroke-dasharray: 3 3 }
.padding { fill: oklch(0.95 0.03 var(--hue)); stroke: oklch(0.6 0.08 var(--hue)) }
.bare { fill: oklch(0.78 0.11 var(--hue)); stroke: oklch(0.48 0.1 var(--hue)); rx: 12px }
text { fill: #211a13; font-weight: 700; text-anchor: middle; dominant-baseline: central }

.steps { flex: 1 1 15rem }
.steps li { display: flex; gap: 0.5rem; margin: 0 0 0.5rem; line-height: 1.3 }
.steps small { display: block; color: var(--muted-foreground) }
.caution { display: flex; gap: 0.35rem; margin: 0.25rem 0 0; font-size: 0.85rem; font-weight: 600 }
