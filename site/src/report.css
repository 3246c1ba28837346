.report {
  display: grid;
  gap: 0.6rem;
  margin: 0;
  padding: 1rem;
  border: 1px solid #5d3b27;
  border-radius: 12px;
  background: rgb(0 0 0 / 0.22);
}
.report > .stars { justify-content: center; font-size: 2.6rem }
h3 { margin: 0; font: 700 1.35rem var(--font-heading); text-align: center }
ol { margin: 0 0 0.3rem; padding-left: 1.6rem }
li { margin: 0.2rem 0 }
.caught { color: #ff8a80 }
.fooled { color: var(--good) }
.choices { display: grid; grid-template-columns: 1fr 1fr; gap: 0.5rem }
.choices button { min-height: 2.75rem }

/* During the visit it has to fit in what it covers. */
.covering { container-type: size }
.covering > .report { height: 100%; align-content: space-evenly; gap: 0; padding-block: 0.25rem }

/*
That's 16rem or more where the close-up is above the sliders, and about 11rem at most anywhere else.
There the report is smaller, and Skip goes at its top, well away from Take back.
*/
@container (height < 14rem) {
  .covering > .report { grid-template-columns: 1fr auto; align-items: center; padding: 0.1rem 0.6rem }
  .covering .stars { justify-content: start; font-size: 1.4rem }
  .covering h3 { grid-row: 2; font-size: 1rem; text-align: left }
  .covering button { grid-area: 1 / 2 / 3; max-width: 6.5rem; padding: 0.2rem 0.5rem; line-height: 1.15; white-space: normal }
  .covering ol { grid-column: 1 / -1; margin: 0; font-size: 0.9rem }
  .covering li { margin: 0 }
}

.stars { display: flex; gap: 0.12em; color: #7a5b43 }
.stars span { display: flex }
.stars :global(svg) { width: 1em; height: 1em; stroke-width: 1.5 }
.earned { color: var(--aim) }
.earned :global(svg) { fill: currentColor }
@media (prefers-reduced-motion: no-preference) {
  .report .earned { animation: earn 0.5s ease-out }
}
@keyframes earn { 40% { scale: 1.4; rotate: 15deg } }
