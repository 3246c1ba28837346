@import "stet/look";

@palette { color: #f5a524; gray: warm }

:root {
  --white-band: #f1ebdd;
  --black-band: #1c1a1d;
  --aim: #f5a524;
  --chalk: #1f9df0;
  --good: #2fc07f;
  --bad: #ff4545;
  --font-heading: "Iowan Old Style", "Palatino Linotype", Palatino, Georgia, serif;
}

body { min-height: 100dvh; background: radial-gradient(120% 90% at 40% 30%, #33231a, #160f0c) fixed #160f0c }

/* The board takes all the room that the header, the caption and the panel leave it. */
.game {
  --panel-width: 19rem;
  --board-width: min(100vw - var(--panel-width) - 4rem, max(28rem, (100dvh - 8.6rem) * 1248 / 948));
  width: fit-content;
  margin: 0 auto;
  background: none;
}

.game > header {
  display: flex;
  align-items: center;
  gap: 1.25rem;
  height: 4.25rem;
  contain: inline-size;
}
.game h1 { margin: 0; font-size: 1.75rem; white-space: nowrap }
.game > header hgroup { flex: 1; min-width: 0; padding-left: 1.25rem; border-left: 1px solid #5d3b27 }
.game > header h2 { margin: 0; font-size: 1.15rem; color: var(--aim) }
.game > header p { margin: 0; font-size: 0.85rem; line-height: 1.2 }

.striped {
  background: repeating-linear-gradient(115deg, var(--white-band) 0 5px, #8d8173 5px 8px);
  background-clip: text;
  color: transparent;
}

.game > main {
  display: grid;
  grid-template-columns: var(--board-width) var(--panel-width);
  align-items: start;
  gap: 1.25rem;
}
.game aside { position: relative; display: grid; gap: 0.9rem }

.tools { display: flex; gap: 0.25rem }
