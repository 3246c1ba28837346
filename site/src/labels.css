.labels { position: absolute; inset: 0; margin: 0; padding: 0; list-style: none; pointer-events: none }

/* A row is 7.6cqw tall, and a label has to fit in it. */
li {
  position: absolute;
  display: flex;
  align-items: center;
  gap: 0.25em;
  margin: 0;
  padding: 0 0.4em;
  border: 1px solid white;
  border-radius: 0.2em;
  background: #8c0f1a;
  color: white;
  font-size: min(clamp(12px, 2.3cqw, 18px), 4.3cqw);
  font-weight: 600;
  font-variant-numeric: tabular-nums;
  line-height: 1.45;
  white-space: nowrap;
}
.hides { border-color: #07331d; border-radius: 1em; background: #a5efc6; color: #07331d }
.outcome { display: flex }
.outcome :global(svg) { width: 1.1em; height: 1.1em; stroke-width: 3.5 }
