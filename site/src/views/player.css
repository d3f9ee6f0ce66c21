/* They keep to the window's bottom edge, so they stay under the pointer when a step scrolls the page. */
.controls {
  position: sticky;
  bottom: 0;
  z-index: 3;
  display: flex;
  flex-wrap: wrap;
  align-items: center;
  gap: 0.4rem;
  padding: 0.6rem 1rem;
  border-top: 1px solid var(--border);
  background: var(--card);
}
.play { min-width: 6rem; }
input { flex: 1 1 6rem; width: 6rem; }
select { width: auto; }
.count { min-width: 6.5em; text-align: center; font-variant-numeric: tabular-nums; color: var(--muted-foreground); }

/* The height is reserved, so that the picture doesn't jump as the reasons change. */
.narration {
  display: flex;
  align-items: center;
  justify-content: space-between;
  gap: 0.5rem 1rem;
  min-height: 5.9rem;
  padding: 0.5rem 1rem;
  border-bottom: 1px solid var(--border);
  background: var(--muted);
  overflow-wrap: anywhere;
}
/* A very long name mustn't crowd out the picture. */
.narration h2 { max-height: 3.2lh; padding-block: 1px; overflow-y: auto; }
.narration p { margin: 0.15rem 0 0; }
.what-if { flex: none; background: var(--operator-tint); color: var(--operator-ink); }
.stopped { background: var(--destructive-soft); }
.stopped h2 { color: var(--destructive); }

/* The reason stays in sight while someone scrolls down a tall tree. */
@media (min-width: 40rem) and (min-height: 36rem) {
  .narration { position: sticky; top: 0; z-index: 2; }
}

/* Where the comparison is out of sight below, the badge gives its verdict. */
@media (width > 62rem) { .above-comparison { display: none; } }
@media (width <= 62rem) { .beside-comparison { display: none; } }

@media (max-width: 40rem) {
  .badge { position: absolute; top: calc(100% + 2px); left: 4rem; z-index: 1; }
  .narration { position: relative; flex-direction: column; align-items: start; min-height: 10.75rem; }
  .practising p { max-height: 5.3lh; padding-block: 1px; overflow-y: auto; }
  .controls { column-gap: 0.25rem; padding-inline: 0.5rem; }
}

/* When the forms crowd a phone, it's the top of the picture that gives way, and not the reason. */
@media (max-width: 40rem) and (min-height: 36rem) {
  .crowded { position: sticky; top: 0; z-index: 2; min-height: 0; }
}
