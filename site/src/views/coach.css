.coach { display: flex; flex: 1; align-items: center; gap: 6px 16px; min-height: 56px; padding: 6px 12px 6px 16px; border: 1px solid var(--rule); border-radius: 12px; background: var(--panel); }
.words { display: grid; flex: 1; align-items: center; }
.spacer { visibility: hidden; }
p { grid-area: 1 / 1; margin: 0; font-size: 0.875rem; line-height: 1.4; animation: arrive 500ms; }
b { color: var(--primary-text); }

ol { display: flex; gap: 2px; margin: 0; padding: 0; list-style: none; }
li { margin: 0; }
button { display: grid; place-content: center; width: 24px; height: 24px; min-height: 0; padding: 0; border-radius: 50%; color: var(--muted-foreground); font-size: 0.75rem; }
button:hover { background: var(--rule); }
.done { color: var(--primary-text); }
button[aria-current="true"] { background: var(--primary); color: var(--primary-foreground); }

@keyframes arrive {
  from { opacity: 0; }
}

@media (max-width: 639px) {
  .coach { flex-direction: column; align-items: stretch; gap: 0; padding: 8px 12px 6px; }
  p { font-size: 0.8125rem; }
  ol { justify-content: space-between; }
}
