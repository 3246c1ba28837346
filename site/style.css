@import "stet/look";

@palette { color: #f5a524; gray: warm }

:root {
  --white-band: #f1ebdd;
  --black-band: #1c1a1d;
  --aim: #f5a524;
  --chalk: #1f9df0;
  --sleep: #8a4fe0;
  --good: #2fc07f;
  --bad: #ff4545;
  --font-heading: "Iowan Old Style", "Palatino Linotype", Palatino, Georgia, serif;
}

/* Only the player scrolls the page. The browser would too, to follow whatever it picks. */
html { overflow-anchor: none }
body { min-height: 100dvh; background: radial-gradient(120% 90% at 40% 30%, #33231a, #160f0c) fixed #160f0c }

/* The board takes all the room that the header, the caption and the panel leave it. */
.game {
  --panel-width: 19rem;
  --board-width: min(100vw - var(--panel-width) - 4rem, max(28rem, (100dvh - 8.6rem) * 1248 / 948));
  width: fit-content;
  margin: 0 auto;
  background: none;
}

/* During a drag, the game hears the wheel in the window's margins too. */
.game:has(#room.dragging)::before { content: ""; position: fixed; inset: 0 }

.game > header {
  display: flex;
  align-items: center;
  gap: 1.25rem;
  min-height: 4.25rem;
  contain: inline-size;
}
.game h1 { margin: 0; font-size: 1.75rem; white-space: nowrap }
.game > header hgroup { flex: 1; min-width: 0; padding-left: 1.25rem; border-left: 1px solid #5d3b27 }
.game > header h2 { margin: 0; font-size: 1.15rem; color: var(--aim) }
.game > header p { margin: 0; font-size: 0.85rem; line-height: 1.2 }

.striped {
  background: repeating-linear-gradient(115deg, var(--white-band) 0 5px, #c2b4a0 5px 8px);
  background-clip: text;
  color: transparent;
}

.game > main {
  display: grid;
  grid-template-columns: var(--board-width) var(--panel-width);
  align-items: start;
  gap: 1.25rem;
}
.game aside { position: relative; display: grid; gap: 0.9rem }

.tools { display: flex; gap: 0.25rem }

/* In an upright window, or a small one that's nearly square, the panel goes under the board. */
@media (orientation: portrait), (max-width: 44rem) and (min-height: 33.75rem) {
  .game { --board-width: min(100vw - 0.75rem, 72dvh); width: min(var(--board-width), 100%); padding-bottom: 1rem }
  .game > header { flex-wrap: wrap; gap: 0 0.5rem; padding: 0.4rem 0.25rem 0.5rem }
  .game h1 { flex: 1; font-size: 1.35rem }
  .game > header hgroup { order: 1; flex-basis: 100%; padding: 0; border: 0 }
  .tools { gap: 0 }
  .game > main { grid-template-columns: 100%; gap: 0.4rem }
  .game aside { margin: 0 0.4rem }

  /* Here the caption is above the buttons, and would push them down if it grew. */
  .game .caption-box .longest { display: block }

  /* If it's short too, the close-up and the buttons come before the caption, which can be any length. */
  @media (max-height: 47rem), (width > 27rem) and (max-height: 56rem), (width > 50rem) and (max-height: 58rem) {
    .game > main { position: relative; grid-template-columns: auto 1fr }
    .game :is(.stage, aside, .controls) { display: contents }
    .game :is(.board, .caption-box, .controls fieldset, .report, .roster) { grid-column: 1 / -1 }
    .game :is(.board, .close-up, .buttons) { order: -1 }
    .game :is(.close-up, .buttons, .controls fieldset, .report, .roster) { position: relative; margin-inline: 0.4rem }
    .game .caption-box { margin: 0 }
    .game .caption-box .longest { display: none }
    .game .report.covering { position: absolute; grid-row: 4 / 5 }
    .game .controls .close-up { width: clamp(6rem, 100dvh - var(--board-width) * 948 / 1248 - 10rem, 8.5rem); visibility: visible }
    .game .controls .buttons { grid-column: 2; align-self: center }
  }
}

/* In any other small window, the board stays in view while the panel scrolls beside it. */
@media (orientation: landscape) and (max-height: 30rem),
  (orientation: landscape) and (max-width: 50rem) and (height < 33.75rem),
  (orientation: landscape) and (max-width: 50rem) and (width > 44rem) {
  .game { --board-width: min(100vw - 18rem, (100dvh - 3.5rem) * 1248 / 948) }
  .game > header { min-height: 3rem; gap: 0.75rem; padding-block: 0.3rem }
  .game h1 { font-size: 1.35rem }
  .game > header hgroup { padding-left: 0.75rem }
  .tools { gap: 0 }
  .game > main { grid-template-columns: var(--board-width) min(100vw - var(--board-width) - 2rem, 24rem); gap: 0.75rem }
  .stage { position: sticky; top: 0.5rem }
}

@media (max-height: 30rem) and (orientation: landscape) {
  .game > header p { display: none }
}
