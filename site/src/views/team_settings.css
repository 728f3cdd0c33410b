.topic {
  display: flex;
  align-items: center;
  gap: 0.3rem;
  margin: -0.55rem -0.35rem -0.1rem;
  padding: 0.2rem 0.35rem;
  border-radius: 0.4rem;
  color: var(--muted-foreground);
  font-size: 0.85rem;
  cursor: pointer;
}

.topic:hover { background: var(--muted) }
.topic strong, .topic small { overflow: hidden; text-overflow: ellipsis; white-space: nowrap }
.topic strong { color: var(--foreground); font-weight: 500 }
.topic small { flex: 1 1 0; font-size: 0.72rem; text-align: end }
