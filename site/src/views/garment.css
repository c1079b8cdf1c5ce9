.garment { display: grid; grid-template-columns: minmax(0, 1fr); gap: 1rem }

figure { position: relative; aspect-ratio: 4 / 3; margin: 0; border-radius: 12px; background: var(--worktop); overflow: hidden }
canvas { filter: drop-shadow(0 5px 7px rgb(40 25 10 / 0.3)) }
.segmented { position: absolute; top: 0.7rem; left: 0.7rem }

@media screen and (min-width: 76rem) {
  .garment { grid-template: minmax(24rem, 1fr) / minmax(0, 1fr) 21.5rem; height: 100% }
  figure { aspect-ratio: auto }
  .stack { overflow-y: auto }
}
