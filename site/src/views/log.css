.log { max-height: 26rem; }
.log :global(td.tokens) { font-family: var(--code-font); font-variant-ligatures: none; }
.log :global(tr:has([aria-current])) { --row-background: var(--selected); }
button { min-width: 2rem; }
