/* The section has no box, so its heading sticks in the window wherever the table's column is in it. */
#comparison { display: contents; }
h2.panel {
  position: sticky;
  inset-block: 0;
  z-index: 2;
  margin-top: 0.75rem;
  padding: 0.5rem 1rem;
  border-radius: 12px 12px 0 0;
  background: var(--value-tint);
}
h2 + .panel { border-top: 0; border-radius: 0 0 12px 12px; }
h2 button { font: inherit; }
.version { display: grid; gap: 0.3rem; padding-inline-start: 0.7rem; border-inline-start: 3px solid var(--track); font-size: 0.875rem; }
.version + .version { border-color: var(--primary); }
