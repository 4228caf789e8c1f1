/* The second row lies over the edge of the qin, short of its strings and dots. The warning slides
   into it, to stay in sight once the heading has been scrolled away. */
.room { display: grid; grid-template-rows: auto 40px; margin-block: calc(2px - var(--row-gap)) calc(-40px - var(--row-gap)); pointer-events: none; }
p { grid-area: 1 / 1; margin: 0; padding: 2px 8px; font-size: 0.75rem; line-height: 1.3; }
.warning { position: sticky; top: 0; z-index: 1; grid-row: 1 / 3; align-self: start; }
.spacer { visibility: hidden; }

/* Starting a phrase scrolls the qin's top edge away on a phone, which leaves it 30 pixels. */
@media (max-width: 639px) {
  p { padding-block: 1px; line-height: 1.15; }
}
