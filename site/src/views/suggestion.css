.diagnosis {
  --tone: var(--caution);
  display: grid;
  gap: 0.4rem;
  padding: 0.6rem;
  border-radius: 0.55rem;
  background: color-mix(in srgb, var(--tone) 10%, var(--card));
  font-size: 0.82rem;
}

.diagnosis.grave { --tone: var(--clash) }
.diagnosis.unsure { --tone: var(--muted-foreground) }
.diagnosis p { margin: 0; font-weight: 500 }
small { color: var(--muted-foreground); font-size: 0.75rem }

.suggestion {
  display: grid;
  grid-template-columns: auto 1fr;
  align-items: center;
  gap: 0.1rem 0.45rem;
  width: 100%;
  padding: 0.5rem;
  border: 1px solid var(--border);
  border-radius: 0.45rem;
  background: var(--card);
  box-shadow: 0 1px 2px #00000014;
  color: var(--primary-text);
  font-size: 0.82rem;
  line-height: 1.3;
  text-align: start;
  cursor: pointer;
}

.suggestion:hover { border-color: var(--free) }
.suggestion small { grid-column: 2 }
