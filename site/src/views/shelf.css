.kept { display: grid; grid-template-columns: minmax(0, 1fr) auto; gap: 0.4rem }
[aria-pressed="true"] { box-shadow: 0 0 0 2px var(--primary-text) }
