.controls { display: grid; grid-template-columns: 2.6rem 1fr 1.4fr 2.6rem 1fr; gap: 0.3rem; }
.controls button { height: 2.6rem; padding: 0; }

.timeline { position: relative; display: flex; align-items: end; gap: 2px; height: 2.6rem; }
.timeline:has(:focus-visible) { outline: 2px solid var(--ring); outline-offset: 3px; }
.timeline span { flex: 1; border-radius: 2px 2px 0 0; opacity: 0.35; }
.bar { background: var(--green); }
.bar.pattern { background: var(--amber); }
.bookend { height: 3px; background: var(--pencil); }
.timeline .done { opacity: 1; }
.timeline .current { opacity: 1; box-shadow: 0 2px var(--paper), 0 6px var(--print); }

/* The slider runs from the middle of the first bar to the middle of the last. */
.timeline input {
  position: absolute;
  inset: 0 calc(50% / var(--scenes) - 0.5rem);
  width: auto;
  max-width: none;
  height: 100%;
  margin: 0;
  opacity: 0;
  cursor: pointer;
}

/* A phone should show the board and the step's words together. */
@media (max-width: 52rem) {
  .timeline { gap: 1px; height: 1.5rem; margin-top: -0.3rem; }
  .scene { gap: 0.45rem; padding: 0.75rem 0.9rem; }
}

/* A faint bar would be hard to see, so one that's still to come is hollow. */
@media (forced-colors: active) {
  .timeline span { opacity: 1; }
  .bar { border: 1px solid var(--green); }
  .bar.pattern { border-color: var(--amber); }
  .bar:not(.done, .current) { background: none; }
}
