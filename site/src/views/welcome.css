.welcome {
  display: grid;
  grid-template-columns: repeat(auto-fit, minmax(min(22rem, 100%), 1fr));
  align-items: center;
  gap: 3rem 3.5rem;
  max-width: 66rem;
  margin: clamp(0.5rem, 6vh, 5rem) auto 0;
}

.pitch { display: grid; gap: 1.1rem }

.pitch h2 {
  margin: 0;
  font-size: clamp(2.2rem, 5vw, 3.4rem);
  letter-spacing: -0.03em;
  line-height: 1.05;
}

.pitch em { color: var(--primary-text); font-style: normal }
.pitch p { margin: 0; color: var(--muted-foreground); font-size: 1.15rem; line-height: 1.5 }
.pitch button { min-height: 2.75rem; padding-inline: 1.1rem; font-size: 0.95rem }

.toy {
  --week-height: 15rem;
  display: grid;
  gap: 1rem;
  padding: 1.4rem;
  border: 1px solid var(--border);
  border-radius: 1.1rem;
  background: var(--card);
  box-shadow: 0 1.2rem 2.5rem -1.2rem #00000033;
}

.toy fieldset { gap: 0.4rem 1.2rem }
.toy label { margin: 0 }
.toy p { margin: 0; color: var(--primary-text); font-size: 1rem; font-weight: 600 }
.toy p.danger { color: var(--clash) }

.steps {
  display: grid;
  grid-column: 1 / -1;
  grid-template-columns: repeat(auto-fit, minmax(15rem, 1fr));
  gap: 1.5rem 2.5rem;
  margin: 0;
  padding: 0;
  color: var(--muted-foreground);
  list-style: none;
}

.steps li { margin: 0; padding-top: 0.9rem; border-top: 2px solid var(--free) }
.steps b { display: block; margin-bottom: 0.3rem; color: var(--foreground); font-size: 1rem }
