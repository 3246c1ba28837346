.caption-box { display: grid; min-height: 3em; margin-top: 0.6rem; font-size: 1rem; line-height: 1.35; text-align: center }
.caption-box > * { grid-area: 1 / 1; margin: 0; text-wrap: balance }

/* The words that show take no room, so only the unseen ones set the height. */
.caption { contain: size }
.longest { display: none }
[data-room-for] { visibility: hidden }
[data-room-for]::before { content: attr(data-room-for) }

@media (max-width: 50rem) {
  .caption-box { min-height: 2.7em; font-size: 0.85rem }
}
