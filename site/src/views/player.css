.controls {
  position: relative;
  z-index: 3;
  display: grid;
  grid-template-columns: minmax(0, 1fr);
  gap: 0.4rem;
  padding: 0.6rem 1rem;
  border-top: 1px solid var(--border);
  background: var(--card);
}

/* The controls float at the window's bottom edge only where they can't cover a token that the next
   move depends on. That's at the finish, and at the start, when the only such token is on the input's
   first line. A margin keeps them below that line, which it can't do in a picture that can be zoomed. */
.at-finish .controls, .at-start:not(:has(:global(.shrunk))) .controls { position: sticky; bottom: 0; }
.at-start .controls { margin-top: var(--first-line-bottom); }
.at-start :global(#stage) { margin-bottom: calc(-1 * var(--first-line-bottom)); }

.stepper { display: flex; flex-wrap: wrap; align-items: center; gap: 0.4rem; }
.play { min-width: 6rem; }
input { flex: 1 1 6rem; width: 6rem; }
select { width: auto; }
.count { min-width: 6.5em; text-align: center; font-variant-numeric: tabular-nums; color: var(--muted-foreground); }

/* A height is reserved, so that the picture doesn't jump as the reasons change. --narration-room is
   the most that it can have, as sight/room.stet measures it. */
.narration {
  --narration-reserve: 5.9rem;
  position: relative;
  display: flex;
  align-items: center;
  justify-content: space-between;
  gap: 0.5rem 1rem;
  min-height: min(var(--narration-reserve), var(--narration-room));
  max-height: var(--narration-room);
  padding: 0.5rem 1rem;
  border-bottom: 1px solid var(--border);
  background: var(--muted);
  overflow-wrap: anywhere;
}
/* Long words mustn't crowd out the picture, so they scroll in their places. */
.narration > div { display: flex; flex-direction: column; justify-content: center; align-self: stretch; min-height: 0; }
.narration h2 { max-height: clamp(1.2lh, var(--narration-room) - 3.5rem, 3.2lh); padding-block: 1px; overflow-y: auto; }
.narration p { margin: 0.15rem 0 0; padding-block: 1px; overflow-y: auto; }
.what-if { flex: none; background: var(--operator-tint); color: var(--operator-ink); }
.above-comparison { display: none; }
.stopped { background: var(--destructive-soft); }
.stopped h2 { color: var(--destructive); }
