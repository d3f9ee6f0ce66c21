.log { max-height: 26rem; --background: var(--card); }
.log :global(table) { min-width: 44rem; }
.log :global(td) { white-space: normal; overflow-wrap: anywhere; }
.log :global(td.tokens) { font-family: var(--code-font); font-variant-ligatures: none; }
.log :global(tr:has([aria-current])) { --row-background: var(--selected); }
button { min-width: 1.5rem; white-space: nowrap; }
