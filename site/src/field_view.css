.picture { position: relative; overflow: hidden; border-radius: 9px; user-select: none }
.meadow { display: block; width: 100%; cursor: crosshair; touch-action: none }
.overlay { position: absolute; inset: 0; width: 100%; pointer-events: none; will-change: transform }
.cursor { fill: #ffffff28; stroke: #27553a; stroke-width: 1.5; stroke-dasharray: 2 6 }
.cursor.weeding { fill: #e4604a22; stroke: #8a2b22 }
.only-own { margin-inline: 0.4rem 0.8rem; font-size: 0.85rem }
.tally { margin-right: 0.4rem; font-variant-numeric: tabular-nums }
.dials { display: flex; gap: 0.35rem }
.dial { display: flex; align-items: center; gap: 0.5rem; padding-right: 0.6rem; font-size: 0.85rem }
.dial input { width: 6.5rem }
.meadow:focus-visible { outline-offset: -3px }
.for-keys { display: none; font: italic 24px var(--font-heading); fill: #27553a; text-anchor: middle }
.meadow:focus-visible + .overlay .for-keys { display: inline }

/* On a laptop the tools keep to one row, or they'd push the portraits out of view. */
@container (46rem < width < 62rem) {
  .tools > button:not(.icon) :global(svg) { display: none }
  .only-own { margin-inline: 0.1rem 0.3rem }
}

@container (max-width: 46rem) {
  .tools { display: grid; grid-template-columns: 1fr 1fr 1.4fr 3.2fr; grid-auto-flow: dense }
  .only-own { grid-column: span 3; margin: 0.2rem 0 }
  .tools h2 { grid-column: 1 / -1 }
  .tools > button { width: 100%; margin: 0; padding-inline: 0 }
  .tools .ghost { box-shadow: inset 0 0 0 1px var(--edge) }
  .tools .segmented { grid-column: span 3; width: 100% }
  .segmented button { flex: 1 }
  .dials { width: 100%; gap: 1rem }
  .dial { flex: 1; display: grid; gap: 0; padding: 0 }
  .dial input { width: 100% }
}
