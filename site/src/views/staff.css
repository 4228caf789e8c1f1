/* It's always one row, so that the piano and the tolerance stay put as the phrase changes. */
.staff { position: relative; display: flex; gap: 4px; margin: 0; padding: 2px; overflow-x: scroll; scrollbar-width: thin; list-style: none; }
li { flex: none; margin: 0; }

.written { display: grid; justify-items: center; gap: 0; min-width: 92px; padding: 3px 6px; border: 1px solid var(--rule); border-radius: 8px; font-size: 0.72rem; line-height: 1.3; white-space: nowrap; }
.lacking { border: 1px dashed var(--foreground); background: repeating-linear-gradient(135deg, transparent 0 5px, var(--secondary) 5px 10px); }
.written:hover { border-color: var(--ink); }
.written[aria-current="true"] { border-color: var(--ink); background: color-mix(in srgb, var(--ink) 14%, transparent); box-shadow: 0 0 0 1px var(--ink); }
b { color: var(--ink); font: 1.1rem/1.25 var(--font-heading); }
.color { display: flex; align-items: center; gap: 4px; }
.swatch { width: 8px; height: 8px; border-width: 1.5px; }
small { color: var(--muted-foreground); font-size: inherit; }
