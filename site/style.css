@import "stet/look";

@palette { color: #2b4568; gray: warm }

:root {
  --radius: 8px;
  --font-size: 14px;
  --font-heading: "Iowan Old Style", "Palatino Linotype", Palatino, Georgia, serif;
  --worktop: light-dark(#ebe5da, #57524b);
  --flag: light-dark(#a8480f, #ffb27d);
}

h2 { font-family: var(--font-heading); font-size: 1.15rem }

.app :is(td, th) { height: auto; padding-block: 0.4rem; font-variant-numeric: tabular-nums }

.flagged { color: var(--flag); font-weight: 600 }
