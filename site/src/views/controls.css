.controls { display: flex; flex-wrap: wrap; align-items: center; gap: 8px 24px; }
.hints { display: grid; margin-inline-start: auto; text-align: end; }
p { grid-area: 1 / 1; margin: 0; color: var(--muted-foreground); font-size: 0.875rem; }
.spacer { visibility: hidden; }

@media (hover: none), (max-width: 639px) {
  .for-mouse, .controls :global(kbd) { display: none; }
}

@media (max-width: 639px) {
  /* The qin, the switch and the prompter have to fit in 664 pixels. */
  .controls { flex-direction: column; margin-top: -8px; }
  .segmented { height: 34px; }
  .segmented button { height: auto; min-height: 0; }
  .hints { margin: 0; text-align: center; }
}
