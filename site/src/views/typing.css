.pens { display: flex; width: 100%; }
.pens button { flex: 1; height: 2.4rem; }

.keypad,
.tools,
.onward {
  display: grid;
  grid-auto-columns: minmax(0, 1fr);
  grid-auto-flow: column;
  gap: 0.3rem;
}

.tools { margin-top: -0.5rem; }
:is(.tools, .onward) button { height: 2.5rem; padding: 0; }
.digit-key { height: 3.25rem; padding: 0; font-size: 1.5rem; }

@media (forced-colors: active) {
  .pens span { color: inherit; }
}
