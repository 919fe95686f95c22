.panel:focus { outline: none }
.panel hgroup h2 { font-size: 1.3rem }

.step {
  display: flex;
  align-items: start;
  justify-content: space-between;
  gap: 1rem;
  width: 100%;
  border-radius: 0.5rem;
  font-weight: 400;
  cursor: pointer;
}

.step input { flex: none }
.step:hover { background: var(--muted) }
.step.is-next { background: var(--muted); box-shadow: inset 0 0 0 1.5px var(--muted-foreground) }
.step:has(:checked) { color: var(--muted-foreground) }
.step:has(:checked)::before { background: var(--passed); color: var(--background) }

/* It has the name of a release, which may be long. */
.outdated button { height: auto; white-space: normal; overflow-wrap: anywhere }
