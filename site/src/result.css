.result { display: grid; gap: 2rem }
section { display: grid; gap: 0.6rem }
h2 { margin: 0 }

.totals {
  display: flex;
  justify-content: space-between;
  gap: 1rem;
  margin: 0;
  padding: 1.1rem clamp(1rem, 3vw, 2rem);
  border-radius: var(--radius);
  background: var(--primary);
  color: var(--primary-foreground);
}

.totals dt { color: inherit; font-size: 0.85rem }
.totals dd { margin: 0; font: 600 clamp(1.5rem, 4vw, 2.2rem) / 1.2 var(--font-heading) }

.rulings { display: grid; gap: 1.1rem; margin: 0; padding: 0; list-style: none }
.rulings > li { display: grid; gap: 0.35rem; margin: 0; break-inside: avoid }
.outlook { display: flex; align-items: baseline; justify-content: space-between; gap: 1rem; max-width: none; margin: 0 }
.outlook .badge { flex: none }
.assumed, p.why { margin: 0 }
.why, .assumed { color: var(--muted-foreground) }

@media (max-width: 34rem) {
  .list > li { display: grid; gap: 0.15rem }
}

@media print {
  .totals { border: 1px solid; background: none; color: inherit }
}
