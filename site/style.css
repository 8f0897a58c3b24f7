@import "stet/look";

@palette { color: #35704a; gray: warm }

:root {
  --font-heading: "Iowan Old Style", "Palatino Linotype", Palatino, Georgia, serif;
  --paper: #fffdf6;
  --edge: #ddd4bb;
  --gold: #f0b323;
}

:root:has(.studio) { --background: #f5efdf }
h1 { font-size: 1.9rem; font-style: italic; color: #27553a }
.panel h2 { margin: 0 0.5rem 0 0; font: 700 1.2rem var(--font-heading); letter-spacing: 0 }
dialog { overflow-wrap: anywhere }
svg { stroke-linecap: round; stroke-linejoin: round }
svg:focus:not(:focus-visible) { outline: none }

.studio {
  display: grid;
  grid-template: "title title" "side work" / 20rem minmax(0, 1fr);
  align-items: start;
  gap: 0.9rem;
  max-width: 96rem;
  margin-inline: auto;
  padding: 0.8rem 1.25rem;
}
.studio > header { grid-area: title; display: flex; flex-wrap: wrap; align-items: baseline; gap: 0 1.2rem }
.side-column { grid-area: side; display: grid; gap: inherit }
.work-column { grid-area: work; display: grid; gap: inherit }

.panel {
  display: grid;
  grid-template-columns: minmax(0, 1fr);
  gap: 0.6rem;
  padding: 0.75rem;
  border: 1px solid var(--edge);
  border-radius: 14px;
  background: var(--paper);
}
.toolbar { display: flex; flex-wrap: wrap; align-items: center; gap: 0.35rem }
.hint { font-size: 0.85rem; color: var(--muted-foreground) }
.field { container-type: inline-size }

/* The finds are one low strip, so that they're in view under the meadow. */
@media (min-width: 75rem) {
  .rarities { grid-template-columns: 18rem minmax(0, 1fr); gap: 0.25rem 1rem; align-items: center }
}

@media (max-width: 60rem) {
  .studio { grid-template: none / minmax(0, 1fr); padding: 0.6rem }
  .studio > header { grid-area: auto; order: -4 }
  .side-column, .work-column { display: contents }
  .shelf { order: -3 }
  .field { order: -2 }
  .rarities { order: -1 }
}
