@import "stet/look";

@palette { color: #22756b; gray: warm; buttons: ink }

:root {
  --font-heading: "Iowan Old Style", "Palatino Linotype", Palatino, Georgia, "Liberation Serif", serif;
  --radius: 8px;
  --paper: light-dark(#f8f4ea, #1b1917);
  --panel: light-dark(#fffdf8, #262320);
  --secondary: light-dark(#f1e9d8, #302c28);
  --muted: var(--secondary);
  --primary-text: light-dark(#125f56, #7fe3d2);
  --rule: light-dark(#ddd3bf, #443f39);
}

html, body { background: var(--paper); }

/* A scroll bar that came and went would change the qin's size. */
html { scrollbar-gutter: stable; }

/* Each color of sound has an ink for the paper, and a glow for the lacquer. */
.open { --ink: light-dark(#8a5c06, #f2bf5e); --glow: #f2bf5e; }
.harmonic { --ink: light-dark(#146d63, #7fe3d2); --glow: #7fe3d2; }
.pressed { --ink: light-dark(#ad3a23, #ff9479); --glow: #ff9479; }
.muted-note { --ink: light-dark(#6b655c, #b0a99e); --glow: #b0a99e; }

main { --row-gap: 12px; display: grid; grid-template-columns: minmax(0, 1fr); align-content: start; gap: var(--row-gap); max-width: 1360px; margin-inline: auto; padding: 16px 32px 32px; }

/* The same three signs stand for the colors everywhere: a diamond, a ring and a disc. */
.swatch { display: inline-block; flex: none; width: 11px; height: 11px; border: 2px solid var(--ink); border-radius: 50%; }
.pressed > .swatch { background: var(--ink); }
.open > .swatch { background: var(--ink); border-radius: 1px; rotate: 45deg; scale: 0.85; }

.panels { display: grid; grid-template-columns: 22rem minmax(0, 1fr); gap: 12px; }
.panel { padding: 14px 18px; border: 1px solid var(--rule); border-radius: 12px; background: var(--panel); }

@media (max-width: 1099px) {
  main { padding-inline: 16px; }
  .panels { grid-template-columns: minmax(0, 1fr); }
}

@media (max-width: 639px) {
  main { --row-gap: 8px; padding: 10px 10px 20px; }
  .panel { padding-inline: 12px; }
}
