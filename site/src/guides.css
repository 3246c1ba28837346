.mat { fill: var(--aim); stroke: #8a4d0b; stroke-width: 4 }
.waiting > :global(*) { animation: arrive 0.35s ease-out }
@keyframes arrive { from { opacity: 0; scale: 0.7 } }

.trail { fill: none; stroke: var(--aim); stroke-width: 9; stroke-linecap: round; stroke-dasharray: 0 20 }
.trail.casing { stroke: #6b3a06; stroke-width: 13 }
.bump { fill: var(--bad); stroke: white; stroke-width: 2; stroke-linejoin: round }

.waiting, .ring .grip, .knob { cursor: grab }
.movable { cursor: move; pointer-events: all }
.elastic { fill: none; stroke: #b3321f; stroke-width: 8; stroke-linecap: round; stroke-linejoin: round }

.ring > circle { fill: none }
.ring > .inside { fill: transparent; cursor: move }
.ring .grip { stroke: transparent; stroke-width: 72 }
.ring .casing { stroke: #6b3a06; stroke-width: 7 }
.ring .track { stroke: var(--aim); stroke-width: 4 }
.ring .arc { stroke: var(--aim); stroke-width: 11 }
.knob circle { fill: var(--aim); stroke: #6b3a06; stroke-width: 3 }
.knob path { fill: none; stroke: #3d2003; stroke-width: 3; stroke-linecap: round; stroke-linejoin: round }
.chalk-eye { fill: white; stroke: var(--chalk); stroke-width: 3 }
.for-sleeper { --chalk: var(--sleep); --chalk-dust: rgb(160 100 255 / 0.42) }
.chalk-name {
  fill: white;
  stroke: color-mix(in srgb, var(--chalk) 65%, black);
  stroke-width: 0.3em;
  stroke-linejoin: round;
  paint-order: stroke;
  font-size: 24px;
  font-weight: 700;
  text-anchor: middle;
  dominant-baseline: central;
  pointer-events: none;
}
@container (max-width: 620px) { .chalk-name { font-size: 36px } }
@container (max-width: 410px) { .chalk-name { font-size: 48px } }

.ring-mark { pointer-events: none }
.groove { fill: none; stroke: var(--chalk); stroke-width: 15; stroke-dasharray: 14 8 }
.socket { fill: rgb(255 255 255 / 0.6); stroke: var(--chalk); stroke-width: 8 }
.middle { fill: var(--chalk); stroke: white; stroke-width: 3 }
