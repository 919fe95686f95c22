.run { --gap: 1.25rem }
.run > * { --gap: 0.75rem }
.tester { width: 13rem }
.keys { padding-inline: 1.1rem; color: var(--muted-foreground); font-size: 0.85rem }
.panel.queue { gap: 0.1rem; padding: 0.5rem }
.queue h2 { padding: 0.5rem 0.6rem }
.queue small { display: block }

.queue button {
  display: flex;
  align-items: center;
  justify-content: space-between;
  gap: 0.5rem;
  width: 100%;
  padding: 0.4rem 0.6rem;
  border-radius: 0.5rem;
  text-align: start;
  overflow-wrap: anywhere;
}

.queue button:hover, .queue button[aria-current] { background: var(--muted) }
