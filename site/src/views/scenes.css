.kicker { color: var(--muted-foreground); font-size: 0.9rem; }
.kicker b { color: var(--green); }

.chips li { margin: 0; padding: 0.1rem 0.6rem; border-radius: 1rem; background: #8882; font-size: 0.85rem; }
.chips .tried { color: var(--muted-foreground); text-decoration: line-through; }
.chips .found { background: var(--green); color: var(--sheet); font-weight: 600; }

.walk { display: grid; gap: 0.3rem; margin: 0; padding-inline-start: 1.4rem; line-height: 1.35; }
.walk li { margin: 0; text-wrap: pretty; }
.walk li::marker { color: var(--pen); font-weight: 700; }

.cases [aria-pressed="true"] { background: var(--highlighter); box-shadow: 0 0 0 2px var(--amber); color: var(--print); }

.ladder { display: grid; gap: 0.4rem; padding-top: 0.7rem; border-top: 1px solid var(--light-rule); }
.muted { font-size: 0.875rem; }

.recap { max-height: 16rem; margin: 0 -0.5rem; padding: 0; overflow-y: auto; list-style: none; }
.recap li { margin: 0; border-top: 1px solid #8883; }

.recap button {
  display: grid;
  grid-template-columns: 1.25rem 1fr auto;
  align-items: baseline;
  gap: 0.5rem;
  width: 100%;
  padding: 0.35rem 0.5rem;
  text-align: start;
}

.recap button:hover { background: #8882; }

@media (forced-colors: active) {
  .cases [aria-pressed="true"] { background: Highlight; box-shadow: none; color: HighlightText; }
}
