.pill {
  display: inline-flex;
  align-items: center;
  gap: 0.3rem;
  max-width: 100%;
  padding: 0.15rem 0.6rem 0.15rem 0.45rem;
  border-radius: 1rem;
  background: color-mix(in srgb, var(--state-fill) 16%, transparent);
  color: var(--state);
  font: 550 0.8rem/1.5 var(--font-sans);
  text-decoration: none;
  white-space: nowrap;
}

.pill > span { max-width: 14rem; overflow: hidden; text-overflow: ellipsis }
a.pill { position: relative; z-index: 1 }
a.pill:hover { background: color-mix(in srgb, var(--state-fill) 30%, transparent) }
.proof { background: var(--state); color: var(--background) }
.variation-chips { display: inline-flex; flex-wrap: wrap; gap: 0.3rem }

.status-bar { display: flex; gap: 3px; height: 0.8rem }
.status-bar span { min-width: 4px; border-radius: 4px; background: var(--state-fill) }
.legend { display: flex; flex-wrap: wrap; gap: 0.25rem 1.4rem; color: var(--muted-foreground) }
.legend li { margin: 0 }
.legend b { color: var(--foreground) }

.legend li::before {
  content: "";
  display: inline-block;
  width: 0.6rem;
  height: 0.6rem;
  margin-inline-end: 0.4rem;
  border-radius: 3px;
  background: var(--state-fill);
}
