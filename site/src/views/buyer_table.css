.buyer-table { flex: none; position: relative }
.figure { font-weight: 600 }
.own { color: var(--muted-foreground); font-weight: 400; font-style: italic; opacity: 0.8 }
.clash { margin-inline-end: 0.2rem; font-size: 0.8em }
.clash, .clash + .figure { color: var(--flag) }
.buyer-table :global(td):has(.clash) { background: color-mix(in srgb, var(--flag) 14%, var(--card)) }
/* The field fills its cell, so the lines below don't move while it's open. */
.buyer-table :global(td:has(input)) { padding-block: 0 }
.buyer-table :global(input) { height: 2rem; min-height: 0; border-radius: 0; text-align: end }

p { max-width: none; margin: 0 }
