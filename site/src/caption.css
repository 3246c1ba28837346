.caption-box { display: grid; line-height: 1.35; text-align: center }
.caption-box > * { grid-area: 1 / 1; margin: 0; text-wrap: balance }

/* The words that show take no room, so only the unseen ones set the height. */
.caption { contain: size }
.longest { display: var(--room-for-longest-news, none) }
[data-room-for] { visibility: hidden }
[data-room-for]::before { content: attr(data-room-for) }
