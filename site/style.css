@import "stet/look";

@palette { color: #8c2332; gray: warm }

:root {
  --font-heading: "Iowan Old Style", "Palatino Linotype", Charter, Georgia, serif;
  --radius: 6px;
}

h2 { font-family: var(--font-heading); font-size: 1.25rem }
.brand { font-family: var(--font-heading); font-size: 1.1rem }
.short-form { max-width: 26rem }
.code { font-weight: 600; font-variant-numeric: tabular-nums }
.two-lines { display: grid; min-width: 0; overflow-wrap: anywhere }
.two-lines small { color: var(--muted-foreground); font-weight: normal }

/* A ruling's number in the book. */
.rank { flex: none; min-width: 1.75rem; color: var(--primary-text); font: 600 1.25rem var(--font-heading); text-align: center }

nav a:has(.count) { position: relative }

nav .count {
  position: absolute;
  inset-block-start: -0.2rem;
  inset-inline-end: -0.2rem;
  padding: 0 0.35rem;
  border-radius: 1rem;
  background: var(--primary);
  color: var(--primary-foreground);
  font-size: 0.7rem;
}

@media (max-width: 40rem) {
  nav .count { inset-block-start: 0.15rem; inset-inline-end: calc(50% - 1.6rem) }
}

@media print {
  .screen-only { display: none }
}

.sign-in { width: 100%; max-width: 24rem; margin-inline: auto }
dialog > .sign-in { padding: 0; border: 0; background: none; box-shadow: none }
.signed-out { visibility: hidden }
.sign-in-again { width: 26rem; border: 0; background: none; box-shadow: none }
.sign-in-again[open] { display: grid; gap: 1rem }
.sign-in-again > .row { order: -1 }
.sign-in-again::backdrop { background: var(--background) }
fieldset.contents { display: contents }
