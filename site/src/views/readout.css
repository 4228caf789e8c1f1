.readout { display: flex; flex-direction: column; gap: 10px; }
p, h2 { margin: 0; }

.note { display: grid; grid-template-columns: 5.4rem 1fr; align-items: center; column-gap: 8px; }
.name { grid-row: span 2; color: var(--ink); font: 2.6rem/1.2 var(--font-heading); white-space: nowrap; }
h2 { align-self: end; font-size: 1.1rem; }
.tuning { align-self: start; color: var(--muted-foreground); font-size: 0.8125rem; font-variant-numeric: tabular-nums; }
.explanation { min-height: 4.5em; font-size: 0.875rem; line-height: 1.5; }

.spectrum { display: flex; flex: 1; gap: 3px; min-height: 76px; margin: 0; padding: 0; list-style: none; }
li { display: grid; flex: 1 1 0; grid-template-rows: 1fr auto; gap: 3px; margin: 0; color: var(--muted-foreground); font-size: 0.6875rem; text-align: center; }
.favored { color: var(--ink); font-weight: 700; }
.track { position: relative; border-bottom: 1px solid var(--rule); border-radius: 3px 3px 0 0; }
.favored .track { background: color-mix(in srgb, var(--ink) 10%, transparent); }
.bar { position: absolute; inset: auto 0 0; border-radius: inherit; background: var(--rule); transition: height 80ms linear; }
.favored .bar { background: var(--ink); }

@media (min-width: 640px) and (max-width: 1099px) {
  .explanation { min-height: 3em; }
}
