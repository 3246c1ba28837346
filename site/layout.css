/*
Where each part of the game goes, and whatever else depends on the window. A part's own sheet has
only what's the same in every window.

There are four layouts. A window gets the first that fits it, and a rem is usually 16 pixels.

  Wide      Landscape, over 50rem wide and over 30rem tall.
            The panel is one column, beside the board.
  Sideways  Landscape, and over 44rem wide or under 33.75rem tall.
            The board stays in view while the panel scrolls beside it.
  Tall      Over 47rem tall, or 56rem if it's over 27rem wide, or 58rem if it's over 50rem wide.
            Under the board come the caption, the close-up and the sliders, and the buttons.
  Short     Any other window, which is upright or nearly square.
            Under the board come the close-up and the buttons, the caption, and the sliders.

src/layout.tests tries the windows on both sides of each of these lengths.
*/

.game {
  /* The board's picture is the floor, which is 1200 by 900, with a wall of 24 all round it. */
  --picture-width: 1248;
  --picture-height: 948;
  margin: 0 auto;
}
.game > header { display: flex; align-items: center; contain: inline-size }
.game > header hgroup { flex: 1; min-width: 0 }
.tools { display: flex }
.game > main { display: grid; align-items: start }
.stage { display: grid; grid-template-columns: 100%; gap: 0.6rem }
.game aside { position: relative; display: grid; gap: 0.9rem }
.controls { display: grid; grid-template-rows: subgrid; gap: 0.6rem }

/* The lion's report takes no room during its visit. It covers the rows that each layout names. */
.covering { position: absolute; inset: 0 }
.covered :is(.close-up, fieldset) { visibility: hidden }

/* Wide */
@media (orientation: landscape) and (width > 50rem) and (height > 30rem) {
  /* The board takes all the room that's left. The header and the caption need 8.6rem of height. */
  .game {
    --panel-width: 19rem;
    --fitting-width: (100dvh - 8.6rem) * var(--picture-width) / var(--picture-height);
    --board-width: min(100vw - var(--panel-width) - 4rem, max(28rem, var(--fitting-width)));
    --title-size: 1.75rem;
    --slider-text-size: 0.875rem;
    --slider-height: 1.4rem;
    width: fit-content;
  }
  .game > header { gap: 1.25rem; min-height: 4.25rem }
  .game > header hgroup { padding-left: 1.25rem; border-left: 1px solid #5d3b27 }
  .tools { gap: 0.25rem }
  .game > main { grid-template-columns: var(--board-width) var(--panel-width); gap: 1.25rem }

  .game aside:has(.controls) { grid-template-areas: "close-up" "sliders" "buttons" }
  .controls { grid-row: close-up / buttons }
  .covering { grid-row: close-up / sliders }

  /* The close-up gets the height that the rest of the panel leaves it. */
  .close-up { width: clamp(7rem, 100dvh - 37rem, 15rem) }
}

/* The other three have smaller type, thicker sliders, and the close-up off to one side. */
@media (orientation: portrait), (width <= 50rem), (height <= 30rem) {
  .game { --title-size: 1.35rem; --slider-text-size: 0.8rem; --slider-height: 1.8rem }

  .game aside:has(.controls) { grid-template-areas: "sliders" "buttons" }
  .controls { grid-row: sliders / buttons; grid-template-columns: min(38%, 11rem) 1fr; align-items: center; column-gap: 0.8rem }
  .covering { grid-row: sliders }
  .close-up { width: 100% }
  .buttons { grid-column: 1 / -1 }

  /* Sideways */
  @media (orientation: landscape) and (width > 44rem), (orientation: landscape) and (height < 33.75rem) {
    /* The header needs 3.5rem of height, and the caption can be scrolled to. */
    .game {
      --fitting-width: (100dvh - 3.5rem) * var(--picture-width) / var(--picture-height);
      --board-width: min(100vw - 18rem, var(--fitting-width));
      width: fit-content;
    }
    .game > header { gap: 0.75rem; min-height: 3rem; padding-block: 0.3rem }
    .game > header hgroup { padding-left: 0.75rem; border-left: 1px solid #5d3b27 }
    .game > main { grid-template-columns: var(--board-width) min(100vw - var(--board-width) - 2rem, 24rem); gap: 0.75rem }
    .stage { position: sticky; top: 0.5rem }
  }

  /* Tall and Short both have the panel under the board, and a header of two lines. */
  @media (orientation: portrait), (width <= 44rem) and (height >= 33.75rem) {
    .game { --board-width: min(100vw - 0.75rem, 72dvh); width: min(var(--board-width), 100%); padding-bottom: 1rem }
    .game > header { flex-wrap: wrap; gap: 0 0.5rem; min-height: 4.25rem; padding: 0.4rem 0.25rem 0.5rem }
    .game h1 { flex: 1 }
    .game > header hgroup { order: 1; flex-basis: 100% }
    .game > main { grid-template-columns: 100%; gap: 0.4rem }

    /*
    Tall has the buttons last, so it needs enough height to keep Take back in view. On a phone,
    that's 47rem. A wider window has a taller board, and over 50rem it has a larger caption too.
    */
    @media (width <= 27rem) and (height > 47rem), (width <= 50rem) and (height > 56rem), (height > 58rem) {
      .game aside { margin-inline: 0.4rem }

      /* Here the caption is above the buttons, and would push them down if it grew. */
      .game { --room-for-longest-news: block }
    }

    /* Short has just the windows that Tall leaves. Each part is placed straight on the page's grid. */
    @media (height <= 47rem), (width > 27rem) and (height <= 56rem), (width > 50rem) and (height <= 58rem) {
      .game :is(.stage, aside, .controls) { display: contents }
      .game :is(.close-up, .buttons, .controls fieldset, .report-box, .roster) { margin-inline: 0.4rem }
      .game :is(.close-up, .buttons, .controls fieldset, .report-box:not(.covering), .roster) { position: relative }

      .game > main:has(.controls) {
        position: relative;
        grid-template-columns: auto 1fr;
        grid-template-areas: "board board" "close-up buttons" "caption caption" "sliders sliders" "roster roster";
      }
      main:has(.controls) .board { grid-area: board }
      main:has(.controls) .caption-box { grid-area: caption }
      main:has(.controls) .roster { grid-area: roster }
      .controls fieldset, .covering { grid-area: sliders }
      .buttons { grid-area: buttons; align-self: center }

      /* The close-up gets the height that the board leaves it, and is clear of the lion's report. */
      .game .close-up {
        --board-height: var(--board-width) * var(--picture-height) / var(--picture-width);
        grid-area: close-up;
        width: clamp(6rem, 100dvh - var(--board-height) - 10rem, 8.5rem);
        visibility: visible;
      }
    }
  }
}

/* Whatever the layout, a narrow window has a smaller caption, and a low one has no motto. */
.caption-box { min-height: 3em; font-size: 1rem }
@media (width <= 50rem) {
  .caption-box { min-height: 2.7em; font-size: 0.85rem }
}
@media (orientation: landscape) and (height <= 30rem) {
  .game > header p { display: none }
}
