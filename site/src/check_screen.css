.checker { display: grid; grid-template-columns: 23rem minmax(0, 1fr); align-items: start; gap: 2.5rem }

.how-it-works { display: grid; gap: 1.5rem; padding: 2.5rem; border-radius: var(--radius); background: var(--muted) }
ol { display: grid; gap: 1.5rem; margin: 0; padding: 0; list-style: none; counter-reset: step }
li { position: relative; padding-inline-start: 3.25rem; color: var(--muted-foreground) }
li b { display: block; color: var(--foreground) }

li::before {
  content: counter(step);
  counter-increment: step;
  position: absolute;
  inset-inline-start: 0;
  display: grid;
  place-items: center;
  width: 2.25rem;
  height: 2.25rem;
  border-radius: 50%;
  background: var(--primary);
  color: var(--primary-foreground);
  font: 600 1.1rem var(--font-heading);
}

@media (max-width: 56rem), print {
  .checker { grid-template-columns: minmax(0, 1fr); gap: 1.5rem }
  .how-it-works { padding: 1.25rem }
}
