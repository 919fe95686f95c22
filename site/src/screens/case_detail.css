.tab-icon { display: inline-flex; color: var(--state) }
