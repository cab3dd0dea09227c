@import "stet/look";

@palette { color: #8c2332; gray: warm }

:root {
  --font-heading: "Iowan Old Style", "Palatino Linotype", Charter, Georgia, serif;
  --radius: 6px;
}

h2 { font-family: var(--font-heading); font-size: 1.25rem }
.brand { font-family: var(--font-heading); font-size: 1.1rem }
.short-form { max-width: 26rem }
.code { font-weight: 600; font-variant-numeric: tabular-nums }
.two-lines { display: grid; min-width: 0; overflow-wrap: anywhere }
.two-lines small { color: var(--muted-foreground); font-weight: normal }

@media print {
  .screen-only { display: none }
}

.sign-in { width: 100%; max-width: 24rem; margin-inline: auto }
.signed-out { visibility: hidden }
.sign-in-again { width: 26rem; border: 0; background: none; box-shadow: none }
.sign-in-again[open] { display: grid; gap: 1rem }
.sign-in-again > .row { order: -1 }
.sign-in-again::backdrop { background: var(--background) }
fieldset.contents { display: contents }
