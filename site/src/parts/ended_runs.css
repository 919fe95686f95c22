p { margin: 0 }

blockquote {
  margin: 0.4rem 0 0;
  padding: 0.5rem 0.75rem;
  border: 0;
  border-radius: 0.5rem;
  background: var(--card);
  color: var(--foreground);
  white-space: pre-wrap;
  overflow-wrap: anywhere;
}
