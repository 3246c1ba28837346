.controls { display: grid; grid-row: span 3; grid-template-rows: subgrid; gap: 0.6rem; margin: 0; padding: 0; border: 0 }

/* The lion's report lies over these. */
.covered :is(.close-up, fieldset) { visibility: hidden }

.close-up {
  justify-self: center;
  width: clamp(7rem, 100dvh - 37rem, 15rem);
  aspect-ratio: 1;
  border: 4px solid #c9974f;
  border-radius: 50%;
  background: var(--aim);
}

fieldset { display: grid; gap: 0.3rem; min-width: 0; margin: 0; padding: 0; border: 0 }

.buttons { display: flex; flex-wrap: wrap; gap: 0.5rem }
.buttons button { flex: auto; min-height: 2.75rem; font-variant-numeric: tabular-nums }
.buttons .primary { flex: 3 1 5rem; font-size: 1.1rem }
.take-back { position: relative; padding-inline: 0.4rem; touch-action: manipulation }

/* The other controls are above it and to its left. */
.just-tapped::after { content: ""; position: absolute; inset: -1rem 0 0 -1rem }

@media (max-width: 50rem), (orientation: portrait), (max-height: 30rem) {
  .controls { grid-row: span 2; grid-template-columns: min(38%, 11rem) 1fr; align-items: center; column-gap: 0.8rem }
  .close-up { width: 100% }
  .buttons { grid-column: 1 / -1 }
}
