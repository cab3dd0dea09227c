.proposal { max-width: 48rem }
.field { display: grid; gap: 0.35rem }
.preview { padding: 1rem; border-radius: var(--radius); background: var(--muted) }
.home-fields { display: grid; grid-template-columns: repeat(auto-fit, minmax(min(14rem, 100%), 1fr)); gap: 0.75rem }
.condition-fields { display: grid; grid-template-columns: repeat(auto-fit, minmax(7rem, 1fr)); gap: 0.75rem }
