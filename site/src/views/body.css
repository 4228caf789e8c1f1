.lacquer { stroke: #5a3a2a; stroke-width: 1.2; stroke-linejoin: round; }
.rosewood { fill: #7a4128; stroke: #a5673f; stroke-width: 0.8; }
.rosewood.dark { fill: #3d1f15; stroke: #5f3722; }
.hui { fill: #f4efe2; stroke: #c9b583; stroke-width: 1; }
.hui-number { fill: var(--foreground); font-size: 14px; font-weight: 600; }
.hui-fraction { fill: var(--muted-foreground); font-size: 12px; }
.guide { stroke: #f4efe2; stroke-opacity: 0.13; stroke-dasharray: 2 3; }
.legend { fill: var(--muted-foreground); font-size: 12px; font-style: italic; text-anchor: start; }

@media (max-width: 639px) {
  .legend { display: none; }
}
