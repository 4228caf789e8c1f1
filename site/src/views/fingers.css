.hovering line { stroke: var(--glow); stroke-opacity: 0.22; stroke-width: 14; stroke-linecap: round; }
.hovering circle { fill: #1a0f0c; stroke: var(--glow); stroke-width: 1.5; }
.hovering.pressed circle { fill: var(--glow); }
.fingertip { fill: #1a0f0c99; stroke: var(--glow); stroke-width: 2.5; }
.fingertip.solid { fill: var(--glow); }
.place { fill: var(--glow); font-size: 13px; font-weight: 600; }
