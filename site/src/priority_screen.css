input[type=search] { flex: 0 1 22rem }

.order > :global(li) {
  padding: 0.5rem 0.6rem;
  border: 1px solid var(--border);
  border-radius: var(--radius);
  background: var(--card);
}

.ranked {
  display: grid;
  flex: 1;
  grid-template-columns: auto minmax(0, 1fr) auto auto;
  align-items: center;
  gap: 0.3rem 0.75rem;
}

.more { grid-column: 4 }
.outranked { grid-column: 2 / -1 }
