.panel { --background: var(--card) }
.panel :global(:is(th, td)) { padding-inline: 3px; vertical-align: top }
textarea { display: block; width: 100%; min-height: 0; padding-inline: 0.4rem; font-size: 0.85rem; resize: none }
