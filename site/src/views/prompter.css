/* Its height is fixed, so that nothing it says moves the page. */
.prompter { display: flex; order: 1; align-items: center; gap: 8px; width: 100%; height: 32px; scroll-margin-bottom: 1px; }
.words { display: flex; flex: 1; align-items: baseline; gap: 0 20px; min-width: 0; font-size: 0.875rem; }
p { margin: 0; overflow: hidden; color: var(--muted-foreground); text-overflow: ellipsis; }
.message { flex: none; max-width: 100%; max-height: 32px; line-height: 16px; }
.current { display: flex; align-items: baseline; min-width: 0; color: var(--foreground); white-space: pre; }
b { overflow: hidden; color: var(--ink); font: 1.3rem/1.2 var(--font-heading); text-overflow: ellipsis; }
button { flex: none; }

/* On a phone it comes straight after the mode switch, and has two short lines. */
@media (max-width: 639px) {
  .prompter { order: 0; margin-top: -6px; }
  button { height: 30px; min-height: 0; }
  .words { display: block; font-size: 0.75rem; }
  .current { height: 16px; overflow: visible; line-height: 1; }
  b { font-size: 1rem; line-height: 1; }
}
