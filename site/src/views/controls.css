.controls { display: flex; flex-wrap: wrap; align-items: center; gap: 8px 24px; }
.hint { margin: 0 0 0 auto; color: var(--muted-foreground); font-size: 0.875rem; }

@media (hover: none), (max-width: 639px) {
  .hint, .controls :global(kbd) { display: none; }
}

/* An upright qin is taller than the screen, so the choice of touch stays in reach below it. */
@media (max-width: 639px) {
  .controls { display: contents; }
  .segmented { position: sticky; bottom: 8px; z-index: 2; justify-self: center; box-shadow: 0 2px 10px #0005; }
  label { justify-self: center; }
}
