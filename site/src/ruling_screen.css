.columns { column-gap: 3rem }
.remark { margin: 0; white-space: pre-line; overflow-wrap: anywhere }
.history { margin: 0; padding: 0 0.3rem; list-style: none }

.history li {
  position: relative;
  display: grid;
  margin: 0;
  padding: 0 1.1rem 1.1rem;
  border-inline-start: 2px solid var(--border);
}

.history li:last-child { border-color: transparent }
.history b { margin-top: -0.3rem }

.history li::before {
  content: "";
  position: absolute;
  inset-inline-start: -6px;
  width: 10px;
  height: 10px;
  border-radius: 50%;
  background: var(--primary);
}

.history .correction::before { background: var(--muted-foreground) }
