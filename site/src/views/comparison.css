h2 button { font: inherit; }
.version { display: grid; gap: 0.3rem; padding-inline-start: 0.7rem; border-inline-start: 3px solid var(--track); font-size: 0.875rem; }
.version + .version { border-color: var(--primary); }
