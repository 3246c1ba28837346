h3 { margin: 0.9rem 0 0.3rem; color: var(--aim) }
ul { margin: 0; padding-left: 1.1rem }
li { margin: 0.25rem 0 }

@media (min-width: 44rem) {
  .topics { display: grid; grid-template-columns: 1fr 15rem; gap: 2rem }
}
