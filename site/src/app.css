.app { display: grid; grid-template: "header" "main" "controls" / minmax(0, 1fr) }

header {
  display: flex;
  flex-wrap: wrap;
  grid-area: header;
  align-items: center;
  gap: 0.6rem;
  padding: 0.55rem 1.1rem;
  border-bottom: 1px solid var(--border);
  background: var(--card);
}

h1 { flex: auto; margin: 0; font-size: 1.2rem }

main { display: flex; flex-direction: column; grid-area: main; gap: 0.7rem; padding: 0.9rem 1.1rem }

.workspace { flex: 1; min-height: 0; margin: 0; padding: 0 }

/* On a phone, the controls scroll under the garment, so that each choice can be seen. */
@media screen and (width < 60rem) and (min-height: 40rem) {
  .shows-garment { grid-template-rows: auto minmax(0, 5fr) minmax(0, 3fr); height: 100dvh }
  .shows-garment main { border-bottom: 1px solid var(--border); overflow-y: auto }
}

/* On a wide screen, the controls scroll beside a workspace that stays in view. */
@media screen and (min-width: 60rem) {
  .app { grid-template: "header header" auto "controls main" minmax(0, 1fr) / 23.5rem minmax(0, 1fr); height: 100dvh }
  main { overflow-y: auto }
}
