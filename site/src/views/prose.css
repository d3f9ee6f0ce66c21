code {
  padding: 0.05em 0.35em;
  border: 1px solid var(--track);
  background: var(--card);
  font-weight: 600;
}
