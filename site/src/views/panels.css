.panels { display: grid; grid-template-columns: minmax(0, 1fr); gap: 1.2rem }
.stack { --gap: 0.7rem; max-width: 26rem }
.segmented { display: flex; width: 100% }
.segmented button { flex: auto; padding-inline: 0.3rem }

figure { position: relative; flex: none; aspect-ratio: 0.8; margin: 0; border-radius: 12px; background: var(--worktop); overflow: hidden }
.fabric, svg { position: absolute; inset: 0; width: 100%; height: 100% }
circle { fill: #ffd24d; stroke: #3a2c00; stroke-width: 0.6px; vector-effect: non-scaling-stroke }
line { stroke: #e0218a; stroke-width: 2px; vector-effect: non-scaling-stroke }

.written { display: flex; flex-direction: column; gap: 0.7rem; min-height: 0 }
.rows { max-height: 80vh; font-size: 0.84rem }

.account {
  display: flex;
  align-items: baseline;
  justify-content: space-evenly;
  margin: 0;
  padding: 0.5rem;
  border: 1px solid var(--border);
  border-radius: var(--radius);
  background: var(--card);
  color: var(--muted-foreground);
  font-size: 1.3rem;
}
.account span { display: grid; font-size: 0.8rem; text-align: center }
.account b { color: var(--foreground); font-size: 1.5rem; line-height: 1.2 }

@media screen and (min-width: 76rem) {
  .panels { grid-template: minmax(24rem, 1fr) / clamp(16rem, 25%, 26rem) minmax(0, 1fr); height: 100% }
  .rows { flex: 0 1 auto; min-height: 0; max-height: 100% }
}
