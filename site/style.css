@import "stet/look";
@import "./layout.css";

@palette { color: #f5a524; gray: warm }

:root {
  --white-band: #f1ebdd;
  --black-band: #1c1a1d;
  --aim: #f5a524;
  --chalk: #1f9df0;
  --sleep: #8a4fe0;
  --good: #2fc07f;
  --bad: #ff4545;
  --font-heading: "Iowan Old Style", "Palatino Linotype", Palatino, Georgia, serif;
}

/* Only the player scrolls the page. The browser would too, to follow whatever it picks. */
html { overflow-anchor: none }
body { min-height: 100dvh; background: radial-gradient(120% 90% at 40% 30%, #33231a, #160f0c) fixed #160f0c }

.game { background: none }

/* During a drag, the game hears the wheel in the window's margins too. */
.game:has(#room.dragging)::before { content: ""; position: fixed; inset: 0 }

.game h1 { margin: 0; font-size: var(--title-size); white-space: nowrap }
.game > header h2 { margin: 0; font-size: 1.15rem; color: var(--aim) }
.game > header p { margin: 0; font-size: 0.85rem; line-height: 1.2 }

.striped {
  background: repeating-linear-gradient(115deg, var(--white-band) 0 5px, #c2b4a0 5px 8px);
  background-clip: text;
  color: transparent;
}
