.board { display: grid; grid-template-columns: 15rem minmax(0, 1fr); align-items: start; gap: 1rem }

.teams {
  display: grid;
  grid-template-columns: repeat(auto-fill, minmax(min(19.5rem, 100%), 1fr));
  gap: 0.85rem;
}

.teams > .empty { grid-column: 1 / -1 }

.tray {
  position: sticky;
  top: 1rem;
  display: grid;
  grid-template-columns: minmax(0, 1fr);
  grid-auto-rows: max-content;
  gap: 0.75rem;
  max-height: calc(100dvh - 2rem);
  overflow-y: auto;
}

.tray h2 { margin: 0; font-size: 1rem }
.tray p { margin: 0; color: var(--muted-foreground); font-size: 0.8rem }

.members {
  display: flex;
  flex: 1;
  flex-direction: column;
  gap: 3px;
  min-height: 4.5rem;
  margin: 0;
  padding: 0;
}

.members:not(:has(:global(li)))::before {
  content: "Drag students here";
  display: grid;
  flex: 1;
  place-items: center;
  border: 1px dashed var(--input);
  border-radius: 0.5rem;
  color: var(--muted-foreground);
  font-size: 0.8rem;
}

.members > :global(li) {
  margin: 0;
  padding: 0 0.4rem 0 0;
  gap: 0;
  border: 1px solid var(--border);
  border-radius: 0.45rem;
  background: var(--card);
}

.advice:empty { display: none }
.advice[inert] { opacity: 0.3 }

@media (max-width: 46rem) {
  .board { grid-template-columns: minmax(0, 1fr) }
  .tray { position: static; max-height: none }
}
