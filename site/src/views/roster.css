.roster {
  --background: var(--card);
  padding: 1rem;
  border: 1px solid var(--border);
  border-radius: 0.8rem;
  background: var(--card);
}
