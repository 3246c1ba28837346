/* Marks are wide and dark, on stripes that have been paled. Round ends would make them too long. */
.seams { fill: none; stroke: #b80a19; stroke-width: 10; stroke-linejoin: round }
.veil { fill: none; stroke: var(--white-band); stroke-opacity: 0.78; stroke-width: 20; stroke-linejoin: round }
.name-tag {
  fill: var(--white-band);
  stroke: #4a2c1c;
  stroke-width: 7;
  stroke-linejoin: round;
  paint-order: stroke;
  font-size: 21px;
  font-weight: 700;
  text-anchor: middle;
  dominant-baseline: central;
  animation: appear 1.5s;
}
@keyframes appear { 0%, 60% { opacity: 0 } }

.snare { fill: none; stroke: var(--bad); stroke-width: 6 }
.caught .name-tag { stroke: #b80a19 }
@media (prefers-reduced-motion: no-preference) {
  .caught .body { animation: startle 0.7s ease-out }
}
@keyframes startle { 25% { scale: 1.22; rotate: -9deg } 55% { rotate: 7deg } }

.roster { margin: 0; padding: 0; border: 0 }
.needed { display: flex; align-items: center; gap: 0.6rem; margin: 0 0.5rem 0.25rem; font-size: 0.85rem; line-height: 1.25; color: var(--muted-foreground) }
.needed strong { color: var(--foreground) }

ul { margin: 0; padding: 0; list-style: none }
li {
  display: flex;
  align-items: center;
  gap: 0.6rem;
  margin: 0;
  padding: 0.1rem 0.5rem;
  border-radius: 0.5rem;
}
li[aria-current="true"] { background: rgb(245 165 36 / 0.16) }
.name { width: 3.2rem; font-weight: 600 }
.state { min-width: 2.5rem; margin-left: auto; font-size: 0.9rem; text-align: right; font-variant-numeric: tabular-nums }
.meter + .state { color: #ff8a80 }
.meter + .state.safe { color: var(--good) }

.meter { position: relative; flex: 1; height: 0.45rem; border-radius: 1rem; background: rgb(255 255 255 / 0.12) }
.fill { display: block; height: 100%; border-radius: inherit; background: var(--bad); transition: width 0.4s }
.safe > .fill { background: var(--good) }
.mark { position: absolute; top: -0.2rem; bottom: -0.2rem; width: 2px; background: var(--white-band) }
