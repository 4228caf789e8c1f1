.mark { fill: var(--glow); }
.ring { fill: none; stroke: var(--glow); stroke-width: 1.5; }
