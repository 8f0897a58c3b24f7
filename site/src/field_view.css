.picture { position: relative; overflow: hidden; border-radius: 9px; user-select: none }
.meadow { display: block; width: 100%; cursor: crosshair; touch-action: none }
.overlay { position: absolute; inset: 0; width: 100%; pointer-events: none; will-change: transform }
.cursor { fill: #ffffff28; stroke: #27553a; stroke-width: 1.5; stroke-dasharray: 2 6 }
.cursor.weeding { fill: #e4604a22; stroke: #8a2b22 }
.tally { margin-right: 0.4rem; font-variant-numeric: tabular-nums }
.dial { display: flex; align-items: center; gap: 0.5rem; padding-right: 0.6rem; font-size: 0.85rem }
.dial input { width: 6.5rem }
.meadow:focus-visible { outline-offset: -3px }
.for-keys { display: none; font: italic 24px var(--font-heading); fill: #27553a; text-anchor: middle }
.meadow:focus-visible + .overlay .for-keys { display: inline }
