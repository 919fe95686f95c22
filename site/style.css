@import "stet/look";

/* Buttons are in ink, so that green only ever means a pass. */
@palette { color: #14795a; gray: warm; buttons: ink }

:root {
  --font-size: 15px;
  --passed: light-dark(#11704f, #5fd3a2);
  --stale: light-dark(#8f5600, #f0b95a);
  --retest: light-dark(#0c62a8, #7fc0fa);
  --failed: light-dark(#b92a24, #ff9188);
  --shared: light-dark(#6141b5, #bba7f7);
  --value: light-dark(#14599e, #8cc2f8);
}

/* Each state sets a tone, which whatever shows it then uses. */
.is-passed, .is-proven { --state: var(--passed); --state-fill: #2fa876 }
.is-stale { --state: var(--stale); --state-fill: #eeab32 }
.is-retest { --state: var(--retest); --state-fill: #459be6 }
.is-failed, .is-failing { --state: var(--failed); --state-fill: #e0574e }
.is-not_run, .is-untested, .is-uncovered { --state: var(--muted-foreground); --state-fill: #a9a49b }

h1 { font-size: 1.7rem }
h1, h2, h3, p, li { overflow-wrap: anywhere }
.brand svg { background: #14795a; color: white }

.code {
  color: var(--muted-foreground);
  font: 500 0.8rem var(--font-sans);
  font-variant-numeric: tabular-nums;
  white-space: nowrap;
}

.quiet-link { color: inherit; text-decoration: none }
.quiet-link:hover { text-decoration: underline }
.bare { margin: 0; padding: 0; list-style: none }

/* Steps are numbered straight through their shared groups. */
.steps { display: grid; gap: 0.35rem; counter-reset: step }
.step { position: relative; padding: 0.45rem 0.75rem 0.45rem 2.8rem; counter-increment: step }
.instruction, .expected { display: block; margin: 0; white-space: pre-wrap; overflow-wrap: anywhere }

.step::before {
  content: counter(step);
  position: absolute;
  left: 0.7rem;
  width: 1.4rem;
  border-radius: 1rem;
  background: color-mix(in srgb, currentColor 9%, transparent);
  font: 600 0.75rem/1.4rem var(--font-sans);
  text-align: center;
}

.expected { color: var(--muted-foreground) }
.expected::before { content: "→ " / "Expect: " }

.shared-block {
  padding-block: 0.4rem 0.2rem;
  border-radius: 0.5rem;
  background: color-mix(in srgb, var(--shared) 6%, transparent);
}

.group-name {
  display: inline-flex;
  align-items: center;
  gap: 0.35rem;
  margin-inline: 0.9rem;
  color: var(--shared);
  font-size: 0.85rem;
  font-weight: 600;
}

mark {
  padding-inline: 0.25em;
  border-radius: 0.3em;
  background: color-mix(in srgb, currentColor 12%, transparent);
  color: var(--value);
}

mark.lacks-value { color: var(--failed); outline: 1px dashed }

.panel {
  display: grid;
  grid-template-columns: minmax(0, 1fr);
  align-content: start;
  gap: 0.7rem;
  padding: 1rem 1.1rem;
  border: 1px solid var(--border);
  border-radius: 0.8rem;
  background: var(--card);
}

.panel > * { margin: 0 }
.panel h2 { font-size: 1.05rem }
.panel:is(.is-stale, .is-retest) { border-color: var(--state-fill) }
.panel:is(.is-stale, .is-retest) > h2 { color: var(--state) }

/* A report's comment and its notes, set apart as they are in its download. */
.report blockquote {
  padding: 0.4rem 0.8rem;
  border-inline-start: 3px solid var(--muted-foreground);
  background: var(--muted);
  color: var(--foreground);
}

.report .entry blockquote { margin: 0.7rem 0 0.2rem }

.cards {
  display: grid;
  grid-template-columns: repeat(auto-fill, minmax(min(24rem, 100%), 1fr));
  gap: 1rem;
}

.with-aside { display: grid; grid-template-columns: minmax(0, 1fr); align-items: start; gap: 1.25rem }
.with-aside > form { max-width: none; grid-template-columns: minmax(0, 1fr) }
.with-aside > :only-child { grid-column: 1 / -1 }

@media (width > 72rem) {
  .with-aside { grid-template-columns: minmax(0, 1fr) 22rem }
  /* The side column gives way, so that a table of values has room for three placeholders. */
  .with-table { grid-template-columns: minmax(0, 1fr) clamp(15rem, 100% - 44rem, 22rem) }
  .impact { position: sticky; top: 1rem; max-height: calc(100dvh - 2rem); overflow: auto }
}
