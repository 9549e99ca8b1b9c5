.pens { display: flex; width: 100%; }
.pens button { flex: 1; height: 2.4rem; }

.keypad,
.tools,
.onward {
  display: grid;
  grid-auto-columns: minmax(0, 1fr);
  grid-auto-flow: column;
  gap: 0.3rem;
}

.tools { margin-top: -0.5rem; }
:is(.tools, .onward) button { height: 2.5rem; padding: 0; }
.digit-key { height: 3.25rem; padding: 0; font-size: 1.5rem; }

.finding,
.corrected { padding: 0.7rem 1rem; border-radius: var(--radius); background: #8882; }
.finding button { height: 2.5rem; margin-top: 0.5rem; border: 1px solid var(--red); background: var(--sheet); }
.corrected { scroll-margin: 0.75rem; }
.finding[data-tone="success"] { background: var(--green-wash); }
.finding[data-tone="warning"] { background: var(--highlighter); }
.finding[data-tone="danger"] { background: var(--red-wash); }

@media (forced-colors: active) {
  .pens span { color: inherit; }
}
