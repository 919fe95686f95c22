.report { display: grid; grid-template-columns: minmax(0, 1fr); gap: 1rem }
section { margin: 0 }
.comment { white-space: pre-wrap; overflow-wrap: anywhere }
.totals { display: flex; flex-wrap: wrap; gap: 0.4rem }
.totals li { margin: 0 }
.entry { padding-top: 0.8rem; border-top: 1px solid var(--border) }
.name { display: flex; align-items: start; justify-content: space-between; gap: 1rem }
.name h3 { margin: 0; font-size: 1rem }
.result { max-width: none; margin: 0.2rem 0 0.4rem; font-size: 0.9rem }
