h3 { margin: 0.9rem 0 0.3rem; color: var(--aim) }
ul { margin: 0; padding-left: 1.1rem }
li { margin: 0.25rem 0 }
.columns { --column-width: 14rem; --gap: 0 2rem }
