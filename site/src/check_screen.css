.checker { display: grid; grid-template-columns: 23rem minmax(0, 1fr); align-items: start; gap: 2.5rem }

@media (max-width: 56rem), print {
  .checker { grid-template-columns: minmax(0, 1fr); gap: 1.5rem }
}
