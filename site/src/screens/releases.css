.signed-report { padding-top: 0.7rem; border-top: 1px solid var(--border); overflow-wrap: anywhere }
