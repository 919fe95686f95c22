.variation-line {
  display: flex;
  flex-wrap: wrap;
  align-items: center;
  justify-content: space-between;
  gap: 0.5rem;
  padding-top: 0.6rem;
  border-top: 1px solid var(--border);
  overflow-wrap: anywhere;
}

.variation-line > span:first-child { flex: 1 1 8rem }
.variation-line small { display: block }
