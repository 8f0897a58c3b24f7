.findings { display: flex; flex-wrap: wrap; align-items: center; justify-content: center; gap: 0.75rem 1.25rem }
figure { margin: 0; padding: 0.4rem 0.6rem; border-radius: 9px; background: #f1f3dc; text-align: center }
figcaption { margin: 0; font-size: 0.75rem }
.average { width: 5.5rem; height: 5.5rem }
.differences { flex: 1 1 20rem; display: grid; grid-template-columns: repeat(auto-fill, minmax(11rem, 1fr)); gap: 0.75rem 1.5rem }
h3 { margin: 0; font: 600 0.9rem var(--font-sans); white-space: nowrap }
small { font-size: 0.72rem; font-weight: 400; color: var(--muted-foreground); text-align: center; white-space: nowrap }
.ends { display: flex; align-items: center; justify-content: space-between }
.extreme { width: 4.5rem; min-width: 0; height: 4.5rem }
