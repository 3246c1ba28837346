.placard { width: 48rem; max-width: calc(100vw - 1.5rem); background: #241913 }
header { display: flex; align-items: center; justify-content: space-between; margin-bottom: 0.5rem }
h2 { margin: 0; font: 700 1.5rem var(--font-heading) }
