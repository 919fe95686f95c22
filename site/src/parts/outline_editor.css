hgroup { padding-top: 0.6rem }
.line { display: flex; flex: 1; align-items: start; gap: 0.3rem; min-width: 0; padding-block: 4px }
.line > div { flex: 1; min-width: 0 }
.fields { display: grid; grid-template-columns: 1.2rem minmax(0, 1fr); gap: 0.3rem }
.fields .code { padding-top: 0.55rem }
.fields textarea { min-height: 0; resize: none }
.fields textarea:last-child:placeholder-shown:not(:focus) { border-color: var(--border) }
