.lion, .face { stroke-linecap: round; stroke-linejoin: round }
.face { width: 2.6rem; flex: none }
.shadow { fill: rgb(40 20 5 / 0.3) }
.fur { fill: #e9ac4f; stroke: #6e3a12; stroke-width: 2.5 }
.spine { stroke: #d9943a; stroke-width: 16 }
.mane { fill: #96431a; stroke: #5a2609; stroke-width: 2.5 }
.inner-mane { fill: #b85c22 }
.muzzle { fill: #fbe9c6; stroke: #6e3a12; stroke-width: 1.5 }
.eyeball { fill: #fff8e0; stroke: #6e3a12; stroke-width: 1.5 }
.nose { fill: #3a1c0e }
.mouth { fill: #8c1420; stroke: #3a1c0e; stroke-width: 2.5 }
.fang { fill: white }
.line { fill: none; stroke: #6e3a12; stroke-width: 2.5 }
.brow { stroke-width: 4 }
.whisker { stroke: #3a1c0e; stroke-width: 1.2 }
.tail-edge { fill: none; stroke: #6e3a12; stroke-width: 13 }
.tail-fur { fill: none; stroke: #e9ac4f; stroke-width: 8 }

@media (prefers-reduced-motion: no-preference) {
  .tail { animation: swish 0.9s ease-in-out infinite alternate }
  .sniffing .head { animation: sniff 0.18s ease-in-out infinite alternate }
  .roaring .head { animation: roar 1.2s ease-out }
  .puzzled .head { animation: wonder 1.4s ease-in-out }
}

@keyframes swish { from { rotate: -22deg } to { rotate: 22deg } }
@keyframes sniff { to { translate: 6px 0 } }
@keyframes roar { 12%, 70% { scale: 1.28 } 20%, 40%, 60% { rotate: -4deg } 30%, 50% { rotate: 4deg } }
@keyframes wonder { 25% { rotate: -20deg } 70% { rotate: 18deg } }
