/* The keys keep their own colors on a dark page. */
.piano { display: flex; min-width: 560px; height: 66px; color-scheme: light; }

.piano-key {
  position: relative;
  display: flex;
  flex: 1 1 0;
  flex-flow: row wrap;
  place-content: end center;
  gap: 1px 2px;
  min-width: 0;
  padding-bottom: 2px;
  border: 1px solid #d5cab4;
  border-radius: 0 0 5px 5px;
  background: #fffdf7;
  color: #6b655c;
}
.piano-key:hover { background: #f1e9d6; }

.black { z-index: 1; flex: none; width: 18px; height: 36px; margin-inline: -9px; padding-bottom: 4px; border: 0; background: #2b1a15; }
.black:hover { background: #57382d; }

.piano-key:has(:checked) { border-color: #8a5c06; background: #f6dc9f; color: #24140f; }
.black:has(:checked) { background: #8a5c06; }
.piano-key:has(:focus-visible) { outline: 2px solid var(--ring); }

input { position: absolute; inset: 0; z-index: 0; width: 100%; height: 100%; margin: 0; opacity: 0; cursor: pointer; }
span { display: flex; pointer-events: none; }
.swatch { width: 8px; height: 8px; border-width: 1.5px; }
.black .swatch { border-color: var(--glow); }
.letter { flex-basis: 100%; justify-content: center; font-size: 0.625rem; line-height: 1.4; }
.octave { color: #24140f; font-weight: 700; }

/* A finger needs wider keys, so the piano scrolls. */
@media (max-width: 639px) {
  .piano { min-width: 840px; }
}
