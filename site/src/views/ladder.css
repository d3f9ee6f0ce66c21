.rungs { display: grid; gap: 3px; }
.rung {
  display: grid;
  grid-template-columns: 1.5rem minmax(0, 1fr) 4.6rem;
  align-items: center;
  padding-inline: 0.25rem;
  border: 1px solid transparent;
  border-radius: 10px;
  background: var(--muted);
}
.vacant { border: 1px dashed var(--border); background: none; }
.level { text-align: center; color: var(--muted-foreground); }

.operators { display: flex; flex-wrap: wrap; gap: 5px; min-height: 40px; margin: 0; padding: 4px; }
.operators :global(li) {
  gap: 0;
  width: auto;
  height: 32px;
  min-height: 0;
  padding: 0 0.75rem 0 0;
  border: 1.5px solid var(--operator-ink);
  border-radius: 8px;
  background: var(--operator-tint);
  color: var(--operator-ink);
}
.operators :global(li:has(.weighed)) { box-shadow: 0 0 0 2px var(--foreground); }
/* A level keeps its height during a drag, so the gap takes only the room that's left on a line.
   `sortable-gap` is the class that extra/sortable was seen to give it. Its guide doesn't promise
   that, so look at a drag into a full level after any change of toolchain. */
.operators :global(li.sortable-gap) { flex: 1 1 0; min-width: 0; max-width: 3.9rem; margin-inline: -2.5px; padding: 0; border: 0; }
b { font: 600 1.15rem var(--code-font); }

.presets { display: grid; grid-template-columns: 1fr 1fr; gap: 0.35rem; }
.presets [aria-pressed="true"] { background: var(--selected); color: var(--primary-text); box-shadow: inset 0 0 0 1px currentColor; }
