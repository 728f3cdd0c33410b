/* It hangs from the top, so that its fields stay put as the preview grows. */
.paste {
  width: 60rem;
  max-width: calc(100vw - 1.5rem);
  max-height: 94dvh;
  margin-top: 3dvh;
  padding-bottom: 0;
}

form { grid-template-columns: minmax(0, 1fr); max-width: none }

.sources {
  display: grid;
  grid-template-columns: minmax(0, 5fr) minmax(0, 2fr);
  align-items: start;
  gap: 1rem;
}

.sources .row { margin-top: 0.5rem }
textarea { field-sizing: fixed; height: 8rem; font: 0.78rem/1.5 ui-monospace, monospace }

.rivals { display: grid; gap: 0.35rem; overflow-wrap: anywhere }
.rivals label { margin: 0 }
.rivals.unanswered legend { color: var(--caution) }

.choices { display: grid; grid-template-columns: repeat(auto-fill, minmax(9rem, 1fr)); gap: 0.5rem }
.choices label { margin: 0 }

.choices span {
  overflow: hidden;
  font-size: 0.75rem;
  font-weight: 400;
  text-overflow: ellipsis;
  white-space: nowrap;
}

.ratings { display: flex; flex-wrap: wrap; gap: 0.35rem 1.5rem; overflow-wrap: anywhere }
.ratings label { margin: 0 }

.notes { display: block; max-height: 7rem; margin: 0; overflow-y: auto; list-style: none }

footer {
  position: sticky;
  bottom: 0;
  z-index: 5;
  align-items: center;
  padding-block: 0.75rem 1rem;
  background: var(--popover);
}

.count { margin-inline-end: auto; color: var(--muted-foreground) }

@media (max-width: 46rem) {
  .sources { grid-template-columns: minmax(0, 1fr) }
  .count { flex-basis: 100% }
}
