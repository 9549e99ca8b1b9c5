.legend {
  display: flex;
  flex-wrap: wrap;
  justify-content: center;
  gap: 0.3rem 0.85rem;
  margin: 0.9rem 0 0;
  padding: 0;
  color: var(--muted-foreground);
  font-size: 0.8rem;
  list-style: none;
}

.legend li { display: flex; align-items: center; gap: 0.3rem; margin: 0; }
.legend span { font-size: 1rem; }
.legend .mark { width: 1.15rem; height: 1.15rem; font-size: 0.75rem; }
.witness { box-shadow: 0 0 0 1.5px var(--witness); color: var(--print); font-weight: 700; }
.strand { width: 1.6rem; border-top: 2.5px solid var(--pen); }
.strand.dashed { border-top-style: dashed; }
