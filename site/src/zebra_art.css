.white { fill: var(--white-band) }
.black { fill: var(--black-band); fill-rule: evenodd }

/* If the two colors were clipped separately, a pale hairline would give a perfect zebra away. */
.flattened { opacity: 0.999 }

.edge {
  fill: none;
  stroke: transparent;
  stroke-width: 3;
  stroke-linejoin: round;
  transition: stroke 0.7s, stroke-width 0.7s;
}
.edge.faint { stroke-width: 2 }
.edge.dark { stroke: var(--black-band) }
.edge.aim { stroke: var(--aim) }
/* Chalk is wider than a ghost's outline, so it still shows round a ghost that's exactly on it. */
.edge.chalk { fill: var(--chalk-dust, rgb(40 170 255 / 0.38)); stroke: var(--chalk); stroke-width: 9 }
.edge.found { stroke: var(--chalk) }
.edge.good { stroke: var(--good) }
.edge.bad { stroke: #a39e96 }  /* Red is kept for the mismatches. */

.eye { transition: scale 0.25s }
.eye.shut { scale: 1 0 }
.eyeball { fill: white; stroke: var(--black-band); stroke-width: 1.6 }
.pupil { fill: var(--black-band) }
.eyelid path { fill: none; stroke: var(--black-band); stroke-width: 2.6; stroke-linecap: round }

.snore { fill: none; stroke: white; stroke-width: 5; stroke-linecap: round; stroke-linejoin: round }
.snore .casing { stroke: var(--sleep); stroke-width: 12 }

.portrait { width: 2.6rem; flex: none }
