@import "stet/look";

@palette { color: #f5a524; gray: warm }

:root {
  --white-band: #f1ebdd;
  --black-band: #1c1a1d;
  --aim: #f5a524;
  --chalk: #1f9df0;
  --good: #2fc07f;
  --bad: #ff4545;
  --font-heading: "Iowan Old Style", "Palatino Linotype", Palatino, Georgia, serif;
}

body { min-height: 100dvh; background: radial-gradient(120% 90% at 40% 30%, #33231a, #160f0c) fixed #160f0c }

/* The board takes all the room that the header, the caption and the panel leave it. */
.game {
  --panel-width: 19rem;
  --board-width: min(100vw - var(--panel-width) - 4rem, max(28rem, (100dvh - 8.6rem) * 1248 / 948));
  width: fit-content;
  margin: 0 auto;
  background: none;
}

.game > header {
  display: flex;
  align-items: center;
  gap: 1.25rem;
  min-height: 4.25rem;
  contain: inline-size;
}
.game h1 { margin: 0; font-size: 1.75rem; white-space: nowrap }
.game > header hgroup { flex: 1; min-width: 0; padding-left: 1.25rem; border-left: 1px solid #5d3b27 }
.game > header h2 { margin: 0; font-size: 1.15rem; color: var(--aim) }
.game > header p { margin: 0; font-size: 0.85rem; line-height: 1.2 }

.striped {
  background: repeating-linear-gradient(115deg, var(--white-band) 0 5px, #c2b4a0 5px 8px);
  background-clip: text;
  color: transparent;
}

.game > main {
  display: grid;
  grid-template-columns: var(--board-width) var(--panel-width);
  align-items: start;
  gap: 1.25rem;
}
.game aside { position: relative; display: grid; gap: 0.9rem }

.tools { display: flex; gap: 0.25rem }

/* On a phone or an upright tablet, the panel goes under the board. */
@media (max-width: 50rem), (orientation: portrait) {
  .game { --board-width: min(100vw - 0.75rem, 72dvh); padding-bottom: 1rem }
  .game > header { flex-wrap: wrap; gap: 0 0.5rem; padding: 0.4rem 0.25rem 0.5rem }
  .game h1 { flex: 1; font-size: 1.35rem }
  .game > header hgroup { order: 1; flex-basis: 100%; padding: 0; border: 0 }
  .tools { gap: 0 }
  .game > main { grid-template-columns: var(--board-width); gap: 0.4rem }
  .game aside { padding: 0 0.4rem }
}

/* On a phone that's held sideways, the board stays in view while the panel scrolls beside it. */
@media (max-height: 30rem) and (orientation: landscape) {
  .game { --board-width: min(100vw - 18rem, (100dvh - 3.5rem) * 1248 / 948) }
  .game > header { min-height: 3rem }
  .game > header p { display: none }
  .game > main { grid-template-columns: var(--board-width) min(100vw - var(--board-width) - 2rem, 24rem) }
  .stage { position: sticky; top: 0.5rem }
}
