.proposal { max-width: 48rem }
.field { display: grid; gap: 0.35rem }
.preview { padding: 1rem; border-radius: var(--radius); background: var(--muted) }
