.step.is-failed { border-radius: 0.5rem; background: color-mix(in srgb, var(--state-fill) 13%, transparent) }
.step.is-failed::before { background: var(--state); color: var(--background) }
blockquote { white-space: pre-wrap; overflow-wrap: anywhere }
