/* The stroke is so wide that it shades everything but a circle in the middle. */
.spotlight { fill: none; stroke: rgb(22 12 6 / 0.6); stroke-width: 1510; animation: dim 0.4s }
@keyframes dim { from { opacity: 0 } }

.remark {
  fill: var(--white-band);
  stroke: #2a1608;
  stroke-width: 12;
  stroke-linejoin: round;
  paint-order: stroke;
  font: italic 700 44px var(--font-heading);
  text-anchor: middle;
}
.remark.roaring { fill: #ff6a55; font-size: 68px }
