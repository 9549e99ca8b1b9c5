.page {
  /* The board is as large as it can be while all of it shows. */
  --board-size: clamp(24rem, 100dvh - 10.5rem, 46rem);
  box-sizing: content-box;
  max-width: calc(var(--board-size) + 32rem);
  margin: 0 auto;
  padding: 0 1.5rem 1rem;
}

.masthead {
  display: flex;
  flex-wrap: wrap;
  align-items: center;
  justify-content: space-between;
  gap: 0.5rem 1rem;
  margin-bottom: 1rem;
  padding: 0.9rem 0 0.7rem;
  border-bottom: 4px double var(--heavy-rule);
}

h1 { margin: 0; font-size: 1.9rem; font-weight: 700; line-height: 1.1; }
.masthead p { margin: 0; color: var(--muted-foreground); }

main {
  display: grid;
  grid-template:
    "board tabs" 2.5rem
    "board panel" auto
    "legend panel" 1fr
    / minmax(0, var(--board-size)) minmax(22rem, 1fr);
  gap: 0 2.5rem;
}

.tabs { grid-area: tabs; }
.tabs :global([role="tablist"]) { gap: 0; }
.tabs :global([role="tab"]) { flex: 1; justify-content: center; font-size: 1rem; }
.board-area { grid-area: board; }
.legend-area { grid-area: legend; }
.panel { grid-area: panel; display: flex; flex-direction: column; gap: 0.9rem; padding-top: 1rem; }

@media (max-width: 52rem) {
  .page { max-width: 36rem; padding-inline: 0.75rem; }
  h1 { font-size: 1.45rem; }
  .masthead { margin-bottom: 0; padding-block: 0.6rem 0.4rem; }
  .panel { gap: 0.75rem; padding-top: 0.5rem; }
  .masthead p { display: none; }
  main { grid-template: "tabs" "board" "panel" "legend" / minmax(0, 1fr); gap: 0.4rem; }
}
