.guide { display: grid; gap: 1.5rem; padding: clamp(1.25rem, 4vw, 2.5rem); border-radius: var(--radius); background: var(--muted) }
ol { display: grid; gap: 1.5rem; margin: 0; padding: 0; list-style: none; counter-reset: step }
li { position: relative; padding-inline-start: 3.25rem; color: var(--muted-foreground) }
li b { display: block; color: var(--foreground) }

li::before {
  content: counter(step);
  counter-increment: step;
  position: absolute;
  inset-inline-start: 0;
  display: grid;
  place-items: center;
  width: 2.25rem;
  height: 2.25rem;
  border-radius: 50%;
  background: var(--primary);
  color: var(--primary-foreground);
  font: 600 1.1rem var(--font-heading);
}
