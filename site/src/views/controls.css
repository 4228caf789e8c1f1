.controls { display: flex; flex-wrap: wrap; align-items: center; gap: 8px 24px; }
.hint { margin: 0 0 0 auto; color: var(--muted-foreground); font-size: 0.875rem; }

@media (hover: none), (max-width: 639px) {
  .hint, .controls :global(kbd) { display: none; }
}

@media (max-width: 639px) {
  .controls { flex-direction: column; }
}
