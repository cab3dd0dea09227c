.equivalence {
  display: grid;
  grid-template-columns: minmax(0, 6fr) auto minmax(0, 5fr);
  align-items: center;
  gap: 0.6rem;
}

.outside, .homes { display: grid }
.arrow { display: grid; color: var(--muted-foreground) }

/* The sign sits on the seam between two cards. */
.plus {
  z-index: 1;
  display: grid;
  place-items: center;
  justify-self: center;
  width: 1.25rem;
  height: 1.25rem;
  margin-block: -0.45rem;
  border-radius: 50%;
  background: var(--foreground);
  color: var(--background);
  font-size: 0.7rem;
}

.course {
  display: flex;
  flex-wrap: wrap;
  align-items: baseline;
  justify-content: space-between;
  gap: 0 0.75rem;
  padding: 0.55rem 0.8rem;
  border: 1px solid var(--border);
  border-radius: var(--radius);
  background: var(--card);
  overflow-wrap: anywhere;
}

.course-title { flex-basis: 100% }
small { color: var(--muted-foreground) }

.home {
  border-color: color-mix(in oklab, var(--primary) 35%, var(--card));
  background: color-mix(in oklab, var(--primary) 7%, var(--card));
}

.home .code { color: var(--primary-text) }
.missing { border: 1px dashed var(--muted-foreground); background: none; color: var(--muted-foreground) }
.formula { font-weight: 600 }
.conditions { grid-column: 1 / -1; color: var(--primary-text); font-size: 0.85rem; font-weight: 500 }

@media (max-width: 34rem) {
  .equivalence { grid-template-columns: minmax(0, 1fr); gap: 0.2rem }
  .arrow { justify-self: center; rotate: 90deg }

  /* They're about the outside courses, so they stay next to those. */
  .equivalence .conditions { grid-row: 2 }
}
