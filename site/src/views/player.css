.controls {
  display: flex;
  flex-wrap: wrap;
  align-items: center;
  gap: 0.4rem;
  padding: 0.6rem 1rem;
  border-bottom: 1px solid var(--border);
}
.play { min-width: 6rem; }
input { flex: 1 1 6rem; width: 6rem; }
select { width: auto; }
.count { min-width: 6.5em; text-align: center; font-variant-numeric: tabular-nums; color: var(--muted-foreground); }

/* The height is reserved, so that the picture doesn't jump as the reasons change. */
.narration {
  display: flex;
  align-items: center;
  justify-content: space-between;
  gap: 0.5rem 1rem;
  min-height: 5.9rem;
  padding: 0.5rem 1rem;
  border-bottom: 1px solid var(--border);
  background: var(--muted);
  overflow-wrap: anywhere;
}
.narration p { margin: 0.15rem 0 0; }
.what-if { flex: none; background: var(--operator-tint); color: var(--operator-ink); }
.stopped { background: var(--destructive-soft); }
.stopped h2 { color: var(--destructive); }

@media (max-width: 40rem) {
  .narration { flex-direction: column; align-items: start; min-height: 9.75rem; padding-block: 0.75rem; }
}
