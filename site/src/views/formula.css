.depth-0 { color: var(--value-ink); }
.depth-1 { color: light-dark(#b85c00, #ffd084); }
.depth-2 { color: var(--function-ink); }
