@import "stet/look";

/* Buttons are in ink, so that green only ever means a pass. */
@palette { color: #14795a; gray: warm; buttons: ink }

:root {
  --font-size: 15px;
  --passed: light-dark(#11704f, #5fd3a2);
  --stale: light-dark(#8f5600, #f0b95a);
  --failed: light-dark(#b92a24, #ff9188);
  --shared: light-dark(#6141b5, #bba7f7);
  --value: light-dark(#14599e, #8cc2f8);
}

/* Each state sets a tone, which whatever shows it then uses. */
.is-passed, .is-proven { --state: var(--passed); --state-fill: #2fa876 }
.is-stale { --state: var(--stale); --state-fill: #eeab32 }
.is-failed, .is-failing { --state: var(--failed); --state-fill: #e0574e }
.is-not_run, .is-untested, .is-uncovered { --state: var(--muted-foreground); --state-fill: #a9a49b }

h1 { font-size: 1.7rem }
h1, h2, h3, p, li { overflow-wrap: anywhere }
.brand svg { background: #14795a; color: white }

.code {
  color: var(--muted-foreground);
  font: 500 0.8rem var(--font-sans);
  font-variant-numeric: tabular-nums;
  white-space: nowrap;
}

.quiet-link { color: inherit; text-decoration: none }
.quiet-link:hover { text-decoration: underline }
.bare { margin: 0; padding: 0; list-style: none }
