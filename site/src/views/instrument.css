.instrument { display: grid; text-anchor: middle; user-select: none; -webkit-user-select: none; }
.instrument > svg { grid-area: 1 / 1; width: 100%; height: auto; overflow: visible; will-change: transform; }
.instrument :global(text) { dominant-baseline: central; }
#qin { cursor: pointer; touch-action: none; }
.body { filter: drop-shadow(0 10px 10px light-dark(#3a221055, #000a)); }

/* At this width an upright qin and the mode switch fit in 664 pixels, and the margins are left for
   scrolling. It doesn't follow the window's height, which changes as a phone's toolbar hides. */
.upright { width: min(90vw, 288px); margin-inline: auto; }

/* Its top edge is blank, and can be scrolled away to leave room for the prompter. */
.upright #qin { scroll-margin-top: -9px; }

/* Its words are turned back level. */
.upright :global(text:not(.place)) { transform-box: fill-box; transform-origin: center; rotate: 90deg; }
.upright :global(.hui-number) { translate: 0 -4px; }

.wave, .still { fill: none; stroke: #cdbf9f; stroke-linejoin: round; }
.moving .wave, .moving .still { stroke: #fff8e6; }
.loops { fill: var(--glow); fill-opacity: 0.3; stroke: var(--glow); stroke-width: 1; }
.key { fill: #e9dfc8; }
.moving .key { fill: var(--glow); }
.key-name { fill: #24140f; font-size: 13px; font-weight: 700; }
.key-pitch { fill: var(--glow); font-size: 12px; }

@media (prefers-reduced-motion: reduce) {
  .moving .wave { visibility: hidden; }
  .moving .loops { opacity: 1; }
}
