input { width: 100%; min-width: 0; font-size: 0.9rem }
.panel :global(:is(th, td)) { padding-inline: 3px }
