.member { display: flex; flex: 1; align-items: center; gap: 0.5rem; min-width: 0; height: 1.5rem }
.name, small { overflow: hidden; text-overflow: ellipsis; white-space: nowrap }
.name { display: block; flex: 0 1 auto; font-weight: 500; cursor: pointer }
.name:hover { text-decoration: underline }
small { flex: 1 1 0; color: var(--muted-foreground); font-size: 0.72rem; text-align: end }
.badge { flex: none; font-size: 0.7rem }
.unknown { border: 1px dashed var(--muted-foreground); background: none }
.paired { position: relative; display: flex; flex: none; color: var(--primary-text); font-size: 0.8rem }

/* It differs from together in shape and weight too, for those who can't tell the colors apart. */
.paired.apart { padding: 0.15rem; border-radius: 50%; background: var(--caution); color: var(--card) }

.padlock {
  display: grid;
  flex: none;
  place-items: center;
  width: 1.5rem;
  height: 1.5rem;
  margin-inline: -0.15rem -0.3rem;
  border-radius: 0.35rem;
  color: var(--input);
  font-size: 0.8rem;
  cursor: pointer;
}

.padlock:hover { color: var(--foreground) }
.padlock[aria-pressed="true"] { background: var(--primary); color: var(--primary-foreground) }

/* The badge leaves too little room for skills. */
.member:has(.unknown) small { visibility: hidden }
