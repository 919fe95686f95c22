<style>
  @page { margin: 18mm }
  body { max-width: 50rem; margin: 2rem auto; padding: 0 1rem; background: white; color: #222; font: 15px/1.45 system-ui, sans-serif; overflow-wrap: anywhere }
  h1, h2, h3 { margin: 0; line-height: 1.25 }
  h2 { font-size: 1.15rem }
  h3 { font-size: 1rem }
  p { margin: 0.35rem 0 }
  small { font-size: 0.85em; font-weight: normal }
  section { margin-top: 1.6rem; padding-top: 0.8rem; border-top: 2px solid #222 }
  blockquote { margin: 0.5rem 0; padding-left: 0.8rem; border-left: 3px solid #999 }
  blockquote, .instruction, .expected { display: block; white-space: pre-wrap }
  .muted, .expected { color: #5c5c5c }
  .expected::before { content: "→ " }

  /* Nothing relies on a background, which printers leave out. */
  .pill { display: inline-block; padding: 0 0.6em; border: 1px solid; border-radius: 1em; color: #5c5c5c; font-size: 0.85rem; font-weight: 600; white-space: nowrap }
  .is-passed, .is-proven { color: #11704f }
  .is-retest { color: #0c62a8 }
  .is-stale { color: #8f5600 }
  .is-failed, .is-failing { color: #b92a24 }

  .totals { display: flex; flex-wrap: wrap; gap: 0.4rem; margin: 0.5rem 0; padding: 0; list-style: none }
  .entry { margin-top: 0.7rem; padding-top: 0.6rem; border-top: 1px solid #ccc }
  .name { display: flex; align-items: start; justify-content: space-between; gap: 1rem }
  ol { margin: 0.3rem 0; padding-left: 2rem }
  li.is-failed { font-weight: 600 }

  @media print {
    body { max-width: none; margin: 0; padding: 0; font-size: 10pt }
    h2, .state, .name, .result { break-after: avoid }
    .entry, li { break-inside: avoid }
  }
</style>
