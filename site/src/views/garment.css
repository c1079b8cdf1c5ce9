.garment { display: grid; grid-template-columns: minmax(0, 1fr); gap: 1rem }
figure { margin: 0 }

.worktop { position: relative; aspect-ratio: 4 / 3; border-radius: 12px; background: var(--worktop); overflow: hidden }
.sweater { filter: drop-shadow(0 5px 7px rgb(40 25 10 / 0.3)) }
.segmented { position: absolute; top: 0.7rem; left: 0.7rem }

.stack { --gap: 0.7rem }
.close-up { max-width: 30rem }
.seam { background: var(--worktop); display: block; width: 100%; border-radius: var(--radius) }
figcaption { display: grid; grid-template-columns: 1fr auto 1fr; margin: 0; color: var(--muted-foreground); font-size: 0.8rem }
figcaption span { padding-top: 0.55rem }
figcaption :last-child { text-align: end }
.tick { background: linear-gradient(currentColor 0 0) top / 2px 0.5rem no-repeat }

@media screen and (min-width: 76rem) {
  .garment { grid-template: minmax(24rem, 1fr) / minmax(0, 1fr) 21.5rem; height: 100% }
  .worktop { aspect-ratio: auto }
  .stack { overflow: hidden auto }
  .stack > :global(*) { flex: none }
}
