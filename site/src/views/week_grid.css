.week {
  display: grid;
  grid-auto-flow: column;
  grid-template: auto var(--week-height, 6.5rem) / 1.35rem repeat(7, minmax(0, 1fr));
  gap: 2px;
  color: var(--muted-foreground);
  font-size: 0.65rem;
}

.week b { font-weight: 500; text-align: center }
.axis { position: relative; grid-area: 2 / 1 }
.axis span { position: absolute; right: 2px; translate: 0 -50% }
.week::before { content: "" }

.day {
  position: relative;
  border-radius: 3px;
  background-color: var(--muted);
  background-image: linear-gradient(to top, var(--card) 1px, transparent 1px);
}

.block { position: absolute; inset-inline: 0; border-radius: 3px }
.block.clash { inset-inline: 32% }

.free { background: var(--free) }
.brief { background: color-mix(in srgb, var(--free) 35%, transparent) }
.near { border: 1.5px dashed var(--muted-foreground) }
.clash { background: var(--clash) }

.legend {
  display: flex;
  flex-wrap: wrap;
  gap: 0.25rem 1rem;
  margin: 0;
  padding: 0;
  color: var(--muted-foreground);
  font-size: 0.75rem;
}

.legend li { display: flex; align-items: center; gap: 0.35rem; margin: 0 }
.swatch { width: 0.8rem; height: 0.8rem; border-radius: 3px }
.swatch.clash { width: 0.4rem }
.day, .block, .swatch { print-color-adjust: exact }

@media (prefers-reduced-motion: no-preference) {
  .block { transition: top 0.25s, height 0.25s }
}
