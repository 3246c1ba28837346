.controls { margin: 0; padding: 0; border: 0 }

.close-up {
  justify-self: center;
  aspect-ratio: 1;
  border: 4px solid #c9974f;
  border-radius: 50%;
  background: var(--aim);
}

fieldset { display: grid; gap: 0.3rem; min-width: 0; margin: 0; padding: 0; border: 0 }

.buttons { display: flex; flex-wrap: wrap; gap: 0.5rem }
.buttons button { flex: auto; min-height: 2.75rem; font-variant-numeric: tabular-nums }
.buttons .primary { flex: 3 1 5rem; font-size: 1.1rem }
.take-back { position: relative; padding-inline: 0.4rem; touch-action: manipulation }

/* The other controls are above it and to its left. */
.just-tapped::after { content: ""; position: absolute; inset: -1rem 0 0 -1rem }
