.panel :global(:is(th, td)) { padding-inline: 3px; background: var(--card) }
.panel :global(td) { vertical-align: top }
.panel :global(th) { color: var(--value) }
.panel :global(th:first-child) { color: var(--muted-foreground) }
button.icon { margin-block: 2px }
textarea { display: block; width: 100%; min-height: 0; padding-inline: 0.4rem; font-size: 0.85rem; resize: none }
