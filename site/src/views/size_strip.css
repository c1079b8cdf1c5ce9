.sizes { display: flex; flex: none; gap: 0.35rem }

button {
  display: grid;
  flex: 1;
  grid-template-columns: auto 1fr;
  align-items: baseline;
  gap: 0.1rem 0.5rem;
  max-width: 13rem;
  padding: 0.45rem 0.5rem;
  border: 1px solid var(--border);
  border-radius: var(--radius);
  background: var(--card);
}

button.is-flagged { background: color-mix(in srgb, var(--flag) 9%, var(--card)) }
button[aria-pressed="true"] { border-color: var(--primary-text); box-shadow: 0 0 0 1px var(--primary-text) }

strong { font-size: 1.1rem }
.chest { color: var(--muted-foreground); font-size: 0.8rem; text-align: end }
.verdict { display: flex; grid-column: 1 / -1; align-items: center; gap: 0.25rem; color: var(--muted-foreground); font-size: 0.76rem; white-space: nowrap }
.is-flagged .verdict { color: var(--flag) }

/* On a narrow screen, a button has just the size and the icon of its verdict. */
@media (width < 78rem) {
  strong, .verdict { grid-column: 1 / -1; justify-self: center }
  strong { font-size: 0.9rem }
  .chest, .words { display: none }
}
