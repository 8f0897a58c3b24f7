output { min-width: 1.5rem; font-weight: 700; text-align: center }
.whose { min-width: 0; overflow: hidden; text-overflow: ellipsis; white-space: nowrap }
.count { flex-wrap: nowrap }
.count button { flex: none }
.specimens { display: grid; grid-template-columns: repeat(auto-fill, 3.3rem); gap: 0.4rem; margin: 0; padding: 0 }
li { display: grid; place-items: center; aspect-ratio: 1; margin: 0; border: 1px dashed #b8ad8c; border-radius: 50%; color: #7d6a4c }
.found { padding: 0.2rem; border: 2px solid var(--gold); background: #fff6cf }
.found :global(svg) { width: 100% }

@media (min-width: 75rem) {
  .specimens { grid-area: 1 / 2 / 4; grid-template-columns: repeat(12, minmax(0, 3rem)); gap: 0.25rem }
  h2 { grid-area: 1 / 1 }
  .count { grid-area: 2 / 1 }
  .hunt { grid-area: 3 / 1 }
  p { grid-area: 4 / 1 / 5 / -1; margin: 0 }
}
