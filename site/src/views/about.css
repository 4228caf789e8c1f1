.about { width: min(41rem, 100vw - 24px); max-width: none; background: var(--panel); }
h2 { font-size: 1.2rem; }
p:not(.muted) { color: var(--foreground); }
p { font-size: 0.875rem; line-height: 1.5; }
ul { display: grid; grid-template-columns: repeat(auto-fit, minmax(88px, 1fr)); gap: 12px 4px; padding: 0; list-style: none; }
li { display: grid; justify-items: center; margin: 0; font-size: 0.8125rem; }
small { color: var(--muted-foreground); white-space: nowrap; }
