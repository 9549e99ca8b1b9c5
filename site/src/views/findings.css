.finding,
.corrected { padding: 0.7rem 1rem; border-radius: var(--radius); background: #8882; }
.finding button { height: 2.5rem; margin-top: 0.5rem; border: 1px solid var(--red); background: var(--sheet); }
.corrected { scroll-margin: 0.75rem; }
.finding[data-tone="success"] { background: var(--green-wash); }
.finding[data-tone="warning"] { background: var(--highlighter); }
.finding[data-tone="danger"] { background: var(--red-wash); }
