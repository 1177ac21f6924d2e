.cutaway { display: grid; gap: 0.5rem; margin: 0 }
svg { width: 100%; max-height: 17rem; overflow: visible }
polygon, path { vector-effect: non-scaling-stroke; stroke-linejoin: round }
path { fill: none }
text { fill: #211a13; font-weight: 700; text-anchor: middle; dominant-baseline: central }

/* The light comes from above, and a little from the front. */
.top { --light: 0.84 }
.front { --light: 0.76 }
.right { --light: 0.68 }

.carton polygon { fill: oklch(var(--light) 0.07 75); stroke: #8a6538 }
.near-wall { fill: none; stroke: var(--kraft-dark); stroke-dasharray: 4 4 }

/* A face's own stroke closes the hairline between two slices. */
.bare polygon { color: oklch(calc(var(--light) - 0.05) 0.14 var(--hue)); fill: currentColor; stroke: currentColor }
.bare path { stroke: oklch(0.4 0.1 var(--hue)); stroke-linecap: round }
.padding polygon { fill: oklch(calc(var(--light) + 0.15) 0.02 var(--hue) / 0.33) }
.padding path { stroke: #fffc }

figcaption { display: flex; align-items: center; gap: 0.75rem; color: var(--muted-foreground) }
figcaption input { flex: 1; min-width: 0 }
figcaption span { min-width: 7.5em; text-align: end; font-variant-numeric: tabular-nums }

@media screen {
  .piece:not(.packed) { visibility: hidden }
}

@media screen and (prefers-reduced-motion: no-preference) {
  .packed { animation: lower 0.3s ease-out }
}

@keyframes lower {
  from { opacity: 0; transform: translateY(-15%) }
}
