.remedies { --gap: 0.4rem; margin-top: 0.5rem }
.buyers { display: block; color: var(--primary-text); font-size: 0.72rem }
.ribs p { margin: 0; font-variant-numeric: tabular-nums }

/* The table would keep 144 pixels for the names, and push the last figures under a scroll bar. */
.measurements :global(.wrap) { min-width: 0 }
