.entry { display: grid; gap: 0.4rem; }
input {
  width: 100%;
  height: 3.1rem;
  padding-inline: 1rem;
  border-radius: 12px;
  background: var(--card);
  font: 1.3rem var(--code-font);
  font-variant-ligatures: none;
}

.examples { display: flex; align-items: center; gap: 0.35rem; padding: 3px; overflow-x: auto; }
.examples > * { flex: none; }
.examples button { border: 1px solid var(--border); border-radius: 1rem; background: var(--card); }
