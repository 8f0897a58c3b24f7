.pages { display: grid; grid-template-columns: repeat(auto-fill, minmax(4rem, 1fr)); gap: 0.4rem }
.page, .add { aspect-ratio: 1; padding: 0; border: 1px solid var(--edge); border-radius: 8px }
.page { background: white }
.page[aria-pressed="true"] { border-color: #27553a; box-shadow: 0 0 0 1px #27553a }
.page svg { display: block; width: 100%; height: auto; stroke-width: 7 }
.add { display: grid; place-content: center; justify-items: center; border-style: dashed; font-size: 0.75rem }
.matches { font-size: 0.85rem }
