p { margin: 0 }
blockquote { margin: 0.4rem 0 0; color: var(--foreground); white-space: pre-wrap; overflow-wrap: anywhere }
