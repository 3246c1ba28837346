.caption { min-height: 3em; margin: 0.6rem 0 0; font-size: 1rem; line-height: 1.35; text-align: center; text-wrap: balance }

@media (max-width: 50rem) {
  .caption { min-height: 2.7em; font-size: 0.85rem }
}
