.team {
  position: relative;
  display: flex;
  flex-direction: column;
  gap: 0.65rem;
  min-width: 0;
  padding: 0.85rem;
  border: 1px solid var(--border);
  border-radius: 0.8rem;
  background: var(--card);
  box-shadow: 0 1px 2px #0000000d;
}

header { display: flex; align-items: center; gap: 0.5rem; height: 1.75rem; white-space: nowrap }
h2 { margin: 0; font-size: 1.15rem }
.headcount { color: var(--muted-foreground); font-size: 0.8rem }
.headcount.wrong { color: var(--caution); font-weight: 600 }
.verdict { margin-inline-start: auto }
.welcoming { background: var(--primary); color: var(--primary-foreground) }
.team:has(.welcoming) { border-color: var(--free); box-shadow: 0 0 0 2px var(--free) }

/* It sits on the card's edge, so that the card doesn't jump about under a drag. */
.caveat {
  position: absolute;
  inset-block-start: -0.65rem;
  inset-inline-end: 0.85rem;
  background: var(--clash);
  color: var(--card);
}

.team:has(.caveat) { border-color: var(--clash) }

.schedule {
  display: grid;
  grid-template-columns: minmax(0, 1fr) 7.4rem;
  gap: 0.65rem;
  margin-bottom: 0.2rem;
}

/* The grid sets the height, so that a card doesn't jump about under a drag. */
.times { contain: size; font-size: 0.78rem; line-height: 1.15 }

/* This leaves room for a fourth time, even if each takes two lines. */
.roomy { --week-height: 9.25rem }

.times h3 {
  margin: 0.1rem 0 0.4rem;
  color: var(--muted-foreground);
  font: 500 0.65rem var(--font-sans);
}

.times p { margin: 0; color: var(--muted-foreground) }
.times ol { margin: 0; padding: 0; list-style: none }
.times li { margin: 0 0 0.45rem }
.times li:first-child { color: var(--primary-text); font-weight: 600 }

.skills {
  display: flex;
  flex-wrap: wrap;
  gap: 0.2rem 0.7rem;
  margin: 0;
  padding: 0;
  font-size: 0.78rem;
}

.skills li {
  display: flex;
  align-items: center;
  gap: 0.2rem;
  margin: 0;
  color: var(--primary-text);
}

.skills .missing { color: var(--caution); font-weight: 600 }
