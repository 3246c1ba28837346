.mat { fill: var(--aim); stroke: #8a4d0b; stroke-width: 4 }
.waiting > :global(*) { animation: arrive 0.35s ease-out }
@keyframes arrive { from { opacity: 0; scale: 0.7 } }

.trail { fill: none; stroke: var(--aim); stroke-width: 9; stroke-linecap: round; stroke-dasharray: 0 20 }
.trail.casing { stroke: #6b3a06; stroke-width: 13 }
.bump { fill: var(--bad); stroke: white; stroke-width: 2; stroke-linejoin: round }
