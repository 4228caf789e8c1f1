.sketch { width: 80px; height: 12px; overflow: visible; }
path { fill: var(--ink); fill-opacity: 0.2; stroke: var(--ink); stroke-width: 0.8; }
circle { fill: var(--panel); stroke: var(--ink); stroke-width: 1.3; }
.solid { fill: var(--ink); }
