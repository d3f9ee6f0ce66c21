.entry { display: grid; gap: 0.4rem; }
input {
  width: 100%;
  height: 3.1rem;
  padding-inline: 1rem;
  border-radius: 12px;
  background: var(--card);
  font: 1.3rem var(--code-font);
  font-variant-ligatures: none;
}

@media (max-width: 40rem) {
  input { font-size: 1rem; }
}
