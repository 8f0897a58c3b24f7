output { min-width: 1.5rem; font-weight: 700; text-align: center }
.specimens { display: grid; grid-template-columns: repeat(auto-fill, 3.3rem); gap: 0.4rem; margin: 0; padding: 0 }
li { display: grid; place-items: center; aspect-ratio: 1; margin: 0; border: 1px dashed #b8ad8c; border-radius: 50%; color: #7d6a4c }
.found { padding: 0.2rem; border: 2px solid var(--gold); background: #fff6cf }
.found :global(svg) { width: 100% }

@media (min-width: 75rem) {
  .specimens { grid-template-columns: repeat(auto-fill, 3rem) }
  .hunt { grid-area: 1 / 3 }
  p { margin: 0 }
  .specimens + p { grid-column: 1 / -1 }
}
