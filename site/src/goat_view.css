.glow { fill: #fff6cfe0; stroke: var(--gold); stroke-width: 2.5 }

.cover :global(path) { stroke: black }
.cover :global(path:not([fill="none"])) { fill: black }
.pin { opacity: 0; transition: opacity 0.4s }
.pin.shown { opacity: 1 }
.plate { fill: #e4604a; stroke: #43301f; stroke-width: 2.5 }

.animal, .face { fill: #fffaf0; stroke: #43301f; stroke-width: 2 }
.far { fill: #e3d8c1 }
.dark { fill: #43301f }
.horn { fill: #d9b982 }
.spot, .ear { fill: #c39367 }
.spot { stroke: none }
text {
  font: italic 700 20px var(--font-heading);
  text-anchor: middle;
  fill: #43301f;
  stroke: var(--paper);
  stroke-width: 5;
  paint-order: stroke;
}

.leg { transform-box: fill-box; transform-origin: top }
.eye, .glow { transform-box: fill-box; transform-origin: center }
.tail { transform-origin: -29px -58px }
.head { transform-origin: 30px -70px }
.grazing .head { rotate: 52deg }
.seeking .head, .asleep .head { rotate: 18deg }
.asleep .eye { scale: 1.6 0.3 }

@media (prefers-reduced-motion: no-preference) {
  .head { transition: rotate 0.4s }
  .strolling .leg { animation: swing 0.45s ease-in-out infinite alternate }
  .seeking .leg, .cheering .tail { animation: swing 0.2s ease-in-out infinite alternate }
  .goat .leg.offbeat { animation-direction: alternate-reverse }
  .grazing .head { animation: chew 0.3s ease-in-out infinite alternate }
  .cheering .animal { animation: hop 0.3s ease-out 6 alternate }
  .glow { animation: bloom 0.5s ease-out }
}

@keyframes swing { from { rotate: -17deg } to { rotate: 17deg } }
@keyframes chew { to { transform: rotate(5deg) } }
@keyframes hop { to { translate: 0 -13px } }
@keyframes bloom { from { scale: 0 } }
