.ways { display: flex; flex-direction: column; gap: 6px; }
header { display: flex; flex-wrap: wrap; align-items: center; gap: 4px 10px; min-height: 32px; }
h2 { margin: 0 6px 0 0; font-size: 1.1rem; }
.tolerance { display: flex; align-items: center; gap: 10px; margin-inline-start: auto; font-size: 0.8125rem; font-weight: 400; white-space: nowrap; }
.tolerance input { width: 110px; }
.keeps-arrows { display: contents; }
.scroller { overflow-x: auto; margin-bottom: 2px; }

.family { display: grid; grid-template-columns: auto 5.2rem minmax(0, 1fr); align-items: center; gap: 8px; min-height: 54px; }
h3 { display: grid; margin: 0; color: var(--ink); font-size: 0.9rem; line-height: 1.3; }
small { color: var(--muted-foreground); font: 400 0.6875rem/1.25 var(--font-sans); letter-spacing: 0; }
p { margin: 0; color: var(--muted-foreground); font-size: 0.875rem; }
ul { display: flex; flex-wrap: wrap; gap: 4px; margin: 0; padding: 0; list-style: none; }
li { margin: 0; }
.sample { display: flex; align-items: center; gap: 14px; }

.way { flex: none; display: grid; justify-items: center; gap: 0; min-width: 96px; padding: 6px 4px 3px; border: 1px solid var(--rule); border-radius: 8px; font-size: 0.72rem; line-height: 1.5; white-space: nowrap; transition: background 150ms; }
.way:hover { border-color: var(--ink); }
.sounding { border-color: var(--ink); background: color-mix(in srgb, var(--ink) 14%, transparent); }

@media (max-width: 639px) {
  header { column-gap: 4px; }
  h2 { font-size: 1rem; }
  .tolerance { flex-basis: 100%; justify-content: space-between; }
  .family { grid-template-columns: auto minmax(0, 1fr); gap: 4px 8px; padding-top: 6px; }
  h3 { display: flex; align-items: baseline; gap: 8px; }
  .family > :last-child { grid-column: 1 / -1; }
}
