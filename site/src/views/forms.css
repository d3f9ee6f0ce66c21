.outcome { padding: 0.75rem 1rem; border-top: 1px solid var(--border); }
.outcome p { margin: 0.4rem 0 0; color: var(--destructive); }

dl { display: grid; grid-template-columns: auto minmax(0, 1fr); align-items: baseline; gap: 0.2rem 1rem; margin: 0; }
dt { color: var(--muted-foreground); }
dd { margin: 0; font-family: var(--code-font); font-variant-ligatures: none; overflow-wrap: anywhere; }
.outcome dd { font-size: 1.1rem; }
