header { display: flex; align-items: center; justify-content: space-between; gap: 10px 28px; }
hgroup { display: grid; flex: none; gap: 0; }
h1 { margin: 0; font-size: 1.75rem; font-weight: 400; line-height: 1.15; letter-spacing: 0; }
p { margin: 0; color: var(--muted-foreground); font-size: 0.8125rem; }
.buttons { display: flex; flex: none; gap: 6px; }
.buttons > :global(:first-child) { min-width: 5.6rem; }

@media (max-width: 1099px) {
  header { flex-wrap: wrap; column-gap: 8px; }
  header > :global(.coach) { order: 1; flex-basis: 100%; }
}

@media (max-width: 639px) {
  h1 { font-size: 1.35rem; }
  p { font-size: 0.75rem; }
}
