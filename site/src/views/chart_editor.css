.stack { --gap: 0.6rem }
.tools { display: flex; align-items: center; justify-content: space-between; gap: 0.45rem }
.dye { width: 0.9rem; height: 0.9rem; border-radius: 50%; box-shadow: 0 0 0 1px var(--muted-foreground) }

svg { width: 100%; height: auto; margin-inline: auto; cursor: crosshair; touch-action: none; user-select: none }
.stitch { stroke: rgb(128 128 128 / 0.55); stroke-width: 0.04 }
text { fill: var(--muted-foreground); font-size: 0.55px; text-anchor: middle }

.cursor { fill: none; stroke-width: 0.16 }
svg:focus-visible .cursor { stroke: #e0218a }
