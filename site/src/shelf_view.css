.brushes { display: grid; grid-template-columns: repeat(auto-fill, minmax(8.5rem, 1fr)); gap: 0.4rem }
.brush {
  display: grid;
  grid-template-columns: 2.6rem minmax(0, 1fr);
  align-items: center;
  gap: 0.35rem;
  padding: 0.25rem;
  border: 1px solid var(--edge);
  border-radius: 8px;
  background: white;
  text-align: start;
}
.brush[aria-pressed="true"] { border-color: #27553a; box-shadow: 0 0 0 1px #27553a; background: #f1f3dc }
.likeness { display: grid; place-items: center; height: 2.6rem; color: #7d6a4c }
.likeness :global(svg[role="img"]) { width: 100% }
.words { display: grid; line-height: 1.2 }
.name { font-size: 0.85rem; white-space: normal; overflow-wrap: anywhere }
small { font-size: 0.72rem; font-weight: 400; color: var(--muted-foreground) }
.badge { justify-self: start; font-size: 0.68rem }
