.pad {
  width: 100%;
  max-width: 26rem;
  margin-inline: auto;
  border-radius: 9px;
  background: radial-gradient(#e6dfca 1px, white 1.4px) center / 18px 18px;
  box-shadow: 0 0 0 1px var(--edge);
  stroke-width: 4;
  cursor: crosshair;
  touch-action: none;
  user-select: none;
}
.pad.picking { cursor: pointer }
.pad text { font: italic 22px var(--font-heading); fill: #7d6a4c; text-anchor: middle }
.for-keys { display: none }
.pad:focus-visible .for-keys { display: inline }
.for-keys circle { fill: #ffffff80; stroke: #43301f; stroke-width: 2.5 }
.pad .for-keys text { font-size: 17px }
.unfilled { fill: none }
.halo { fill: none; stroke: var(--gold); stroke-width: 20; opacity: 0.75 }
.marked { fill: none; stroke: #8f6412; stroke-width: 26 }
.marked + .halo { opacity: 1 }
.star { fill: #fff6cf; stroke: #8f6412; stroke-width: 4 }
.tracing { fill: none; stroke: #d9d2bd; stroke-width: 3; stroke-dasharray: 2 8 }

.inks { display: flex; align-items: center; justify-content: space-between }
.swatch { width: 1.75rem; height: 1.75rem; min-height: 0; padding: 0; border: 2px solid; border-radius: 50% }
.swatch[aria-pressed="true"] { box-shadow: 0 0 0 2px var(--paper), 0 0 0 4px #27553a }
