.mark { fill: var(--glow); }
.ring { fill: none; stroke: var(--glow); stroke-width: 1.5; }
.frame { fill: none; stroke: #fff8e6; stroke-width: 2; }
.beacon { fill: none; stroke: var(--glow); stroke-width: 2.5; }

@media (prefers-reduced-motion: no-preference) {
  .beacon, .frame { animation: pulse 900ms infinite alternate; }
}

@keyframes pulse {
  to { opacity: 0.25; }
}
