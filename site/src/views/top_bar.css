.top {
  display: flex;
  align-items: center;
  gap: 0.4rem;
  padding: 0.55rem var(--page-margin);
  border-bottom: 1px solid var(--border);
  background: var(--card);
}

h1 {
  display: flex;
  align-items: center;
  gap: 0.45rem;
  margin: 0 auto 0 0;
  color: var(--primary-text);
  font-size: clamp(1rem, 4vw, 1.25rem);
  white-space: nowrap;
}
