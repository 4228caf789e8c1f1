.phrases { display: grid; grid-template-columns: minmax(0, 1fr); gap: 8px; padding-block: 10px; }
header, .manner { display: flex; flex-wrap: wrap; align-items: start; gap: 8px 20px; }
.group { display: flex; flex-wrap: wrap; align-items: center; gap: 4px; }
.shelf { flex: 1 1 16rem; min-width: 0; }
.caption { width: 2.5rem; color: var(--muted-foreground); font-size: 0.75rem; }
.choice { max-width: 12rem; }
.choice span { overflow: hidden; text-overflow: ellipsis; white-space: nowrap; }
.choice[aria-pressed="true"] { background: var(--secondary); color: var(--foreground); box-shadow: inset 0 0 0 1px var(--muted-foreground); }
.alert { margin: 0; padding: 4px 10px; font-size: 0.8125rem; }

/* It keeps its room, so that the tolerance doesn't move while it's dragged. */
.tally { display: flex; align-items: center; width: 9.5rem; height: 24px; margin: 0; color: var(--muted-foreground); font-size: 0.75rem; white-space: nowrap; }
.tally span { padding: 1px 6px; border: 1.5px dashed transparent; border-radius: 6px; }
.tally .some { border-color: var(--foreground); color: var(--foreground); }
