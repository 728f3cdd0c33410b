/* It hangs from the top, so that its fields stay put when the suggestions come and go. */
.student {
  --week-height: 8.5rem;
  width: 48rem;
  max-width: calc(100vw - 1.5rem);
  margin-top: 3dvh;
  max-height: 94dvh;
}

h2 { outline: none }

.halves, .suits {
  display: grid;
  grid-template-columns: repeat(auto-fit, minmax(min(17rem, 100%), 1fr));
}

.halves { align-items: start; gap: 1.5rem }
.pair { display: grid; grid-template-columns: minmax(0, 1fr) auto; gap: 0.75rem }
.suits { gap: 0.5rem; padding-top: 1rem; border-top: 1px solid var(--border) }
.suits h3, .suits p { grid-column: 1 / -1; margin: 0; font-size: 0.875rem }
.remove { margin-inline-end: auto }
.written { margin: 0; font-size: 0.8rem; font-style: italic }
