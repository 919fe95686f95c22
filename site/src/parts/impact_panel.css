.variation-line {
  display: flex;
  align-items: center;
  justify-content: space-between;
  gap: 0.5rem;
  padding-top: 0.6rem;
  border-top: 1px solid var(--border);
  overflow-wrap: anywhere;
}

.variation-line small { display: block }
