.picker { overflow: hidden; border: 1px solid var(--border); border-radius: var(--radius); background: var(--card) }
.tools { display: grid; gap: 0.6rem; padding: 0.8rem; border-bottom: 1px solid var(--border) }
.choices { max-height: 42dvh; overflow-y: auto }
.choices > p { padding: 1rem }

h2 {
  position: sticky;
  top: 0;
  z-index: 1;
  margin: 0;
  padding: 0.45rem 0.8rem;
  background: var(--muted);
  font-size: 1rem;
}

label {
  display: flex;
  align-items: start;
  gap: 0.6rem;
  width: 100%;
  padding: 0.45rem 0.8rem;
  font-weight: normal;
  overflow-wrap: anywhere;
  cursor: pointer;
}

label input { flex: none }
label .code { flex: 0 0 5.2rem }
label:hover { background: var(--accent) }
label:has(:checked), .mark { background: color-mix(in oklab, var(--primary) 8%, var(--card)) }
.mark { display: flex; flex-wrap: wrap; gap: 0.3rem 0.6rem; padding: 0 0.8rem 0.6rem 2.4rem }
.mark select, .mark input { width: 6.5rem }

@media (min-width: 56rem) {
  .picker { position: sticky; top: 4.5rem }
  .choices { max-height: max(16rem, 100dvh - 19rem) }
}
