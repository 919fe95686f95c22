.summary { --gap: 0.6rem }

.welcome {
  max-width: none;
  padding: 0.6rem 1.1rem;
  border-radius: 0.8rem;
  background: color-mix(in srgb, var(--shared) 9%, transparent);
}

.welcome a { color: var(--shared); font-weight: 600 }

.requirement {
  display: flex;
  flex-direction: column;
  gap: 0.6rem;
  padding: 0.9rem 1.1rem 0.4rem;
  border: 1px solid color-mix(in srgb, var(--state-fill) 35%, var(--border));
  border-radius: 0.8rem;
  background: linear-gradient(color-mix(in srgb, var(--state-fill) 9%, var(--card)), var(--card) 6rem);
}

.requirement > * { margin: 0 }
.requirement h2 { font-size: 1.2rem }

/* The menu has a column of its own, so that only what's beside it can wrap. */
.top { display: grid; grid-template-columns: minmax(0, 1fr) auto; align-items: start }
.top > .row { gap: 0 0.4rem }
.top .code { flex: 1; line-height: 1.9rem }

.requirement li {
  display: flex;
  flex-wrap: wrap;
  align-items: center;
  justify-content: space-between;
  gap: 0.3rem 1rem;
  margin: 0;
  padding-block: 0.55rem;
  border-top: 1px solid var(--border);
}
