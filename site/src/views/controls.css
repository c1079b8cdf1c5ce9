aside { grid-area: controls; background: var(--card); border-inline-end: 1px solid var(--border); overflow-y: auto }
section { display: grid; gap: 0.55rem; padding: 0.9rem 1.1rem 1.1rem }
section + section { border-top: 1px solid var(--border) }

.side-by-side { display: grid; grid-auto-flow: column; grid-auto-columns: minmax(0, 1fr); gap: 0.6rem }
input, select { width: 100% }

.motifs { display: grid; grid-template-columns: repeat(4, 1fr); gap: 0.5rem }
.motifs button { display: grid; gap: 0.2rem; padding: 0; font-size: 0.75rem; text-align: center; justify-content: stretch; background: none }
.swatch { width: 100%; height: auto; border-radius: 6px; shape-rendering: crispEdges }

.colorways { display: flex; gap: 0.5rem; margin-top: 0.3rem }
.colorways button { display: flex; flex: 1; gap: 0; align-items: stretch; height: 1.9rem; padding: 0; border-radius: 6px; overflow: hidden }
.colorways span { flex: 1 }
.colorways span:first-child { flex: 2 }

.swatch, .colorways button { box-shadow: 0 0 0 1px var(--border) }
.motifs [aria-pressed="true"] .swatch, .colorways [aria-pressed="true"] {
  box-shadow: 0 0 0 2px var(--card), 0 0 0 4px var(--primary-text);
}
