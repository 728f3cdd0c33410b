.toolbar {
  display: flex;
  flex-wrap: wrap;
  align-items: end;
  gap: 0.6rem 0.9rem;
  margin-bottom: 1rem;
  padding-bottom: 1rem;
  border-bottom: 1px solid var(--border);
}

.toolbar label, .needed :global(.picker > span) { font-size: 0.78rem }
.toolbar select { font-size: 0.875rem }
.needed { flex: 1 1 20rem; max-width: 32rem }
