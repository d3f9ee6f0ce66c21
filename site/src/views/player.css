.controls {
  position: relative;
  z-index: 3;
  display: grid;
  grid-template-columns: minmax(0, 1fr);
  gap: 0.4rem;
  padding: 0.6rem 1rem;
  border-top: 1px solid var(--border);
  background: var(--card);
}

/* The controls float at the window's bottom edge only where they can't cover a token that the next
   move depends on. That's at the finish, and at the start, when the only such token is on the input's
   first line. A margin keeps them below that line, which it can't do in a picture that can be zoomed. */
.at-finish .controls, .at-start:not(:has(:global(.shrunk))) .controls { position: sticky; bottom: 0; }
.at-start .controls { margin-top: var(--first-line-bottom); }
.at-start :global(#stage) { margin-bottom: calc(-1 * var(--first-line-bottom)); }

.stepper { display: flex; flex-wrap: wrap; align-items: center; gap: 0.4rem; }
.play { min-width: 6rem; }
input { flex: 1 1 6rem; width: 6rem; }
select { width: auto; }
.count { min-width: 6.5em; text-align: center; font-variant-numeric: tabular-nums; color: var(--muted-foreground); }

/* The height is reserved, so that the picture doesn't jump as the reasons change. */
.narration {
  display: flex;
  align-items: center;
  justify-content: space-between;
  gap: 0.5rem 1rem;
  min-height: min(5.9rem, var(--room));
  max-height: var(--room);
  padding: 0.5rem 1rem;
  border-bottom: 1px solid var(--border);
  background: var(--muted);
  overflow-wrap: anywhere;
}
/* Long words mustn't crowd out the picture, so they scroll in their places. */
.narration > div { display: flex; flex-direction: column; justify-content: center; align-self: stretch; min-height: 0; }
.narration h2 { max-height: clamp(1.2lh, var(--room) - 3.5rem, 3.2lh); padding-block: 1px; overflow-y: auto; }
.narration p { margin: 0.15rem 0 0; padding-block: 1px; overflow-y: auto; }
.what-if { flex: none; background: var(--operator-tint); color: var(--operator-ink); }
.stopped { background: var(--destructive-soft); }
.stopped h2 { color: var(--destructive); }

/* The reason stays in sight while someone scrolls down a tall tree. */
@media (min-width: 40rem) and (min-height: 36rem) {
  .narration { position: sticky; top: 0; z-index: 2; }
}

@media (width > 62rem) { .above-comparison { display: none; } }
@media (width <= 62rem) { .beside-comparison { display: none; } }

@media (max-width: 40rem), (height < 36rem) {
  .badge { position: absolute; top: calc(100% + 2px); left: 4rem; z-index: 1; }
  .narration { position: relative; }
  .controls { padding-inline: 0.5rem; }
  .stepper { column-gap: 0.25rem; }
}

@media (max-width: 40rem) {
  .narration { flex-direction: column; align-items: start; min-height: min(10.75rem, var(--room)); }
  .practising p { max-height: 5.3lh; }
}

@media (max-width: 40rem) and (height < 41rem), (height < 36rem) {
  .narration { row-gap: 0.25rem; min-height: min(8.75rem, var(--room)); padding-block: 0.25rem; }
  .narration h2 { font-size: 1.05rem; }
  .narration p, .what-if { font-size: 0.875rem; line-height: 1.35; }
  .controls { padding-block: 0.25rem; }
}

/* A short, wide window has Practise's two sets of buttons side by side, and Watch's in one row. */
@media (width > 40rem) and (height < 36rem) {
  .narration { min-height: min(4.5rem, var(--room)); }
  .what-if { max-width: 10rem; white-space: normal; }
  .with-choices { grid-template-columns: minmax(0, 1fr) 15.5rem; align-items: end; }
  .stepper { row-gap: 0.25rem; }
  .stepper button:not(.icon) { flex: 1 0 auto; max-width: 6rem; padding-inline: 0.4rem; font-size: 0.875rem; }
  .stepper button:not(.icon) :global(svg) { display: none; }
  .play { min-width: 4.5rem; }
  input { flex-basis: 4rem; }
  .count { min-width: 4.5em; padding-inline: 0.25rem; font-size: 0.875rem; }
}

/* When the forms crowd a phone, it's the top of the picture that gives way, and not the reason. */
@media (max-width: 40rem) and (min-height: 36rem) {
  .crowded { position: sticky; top: 0; z-index: 2; min-height: 0; }
}
