.kept { display: grid; grid-template-columns: minmax(0, 1fr) auto; align-items: center; gap: 0.4rem }
[aria-pressed] { justify-content: start; gap: 0.7rem; height: auto; padding: 0.3rem; white-space: normal; text-align: start }
/* The look shrinks a button that's pressed, which would take its end from under the pointer. */
[aria-pressed]:active { scale: none }
[aria-pressed="true"] { box-shadow: 0 0 0 2px var(--primary-text) }
.swatch { flex: none; width: 4.5rem; height: auto; border-radius: 6px; shape-rendering: crispEdges }
