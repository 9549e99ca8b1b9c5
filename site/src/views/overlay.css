svg { position: absolute; inset: 0; width: 100%; height: 100%; overflow: visible; pointer-events: none; }

.searched { fill: none; stroke: var(--amber); stroke-width: 6; }
.cleared { fill: none; stroke: var(--red); stroke-width: 3; stroke-dasharray: 11 8; }
.beams { stroke: var(--witness); stroke-width: 76; stroke-linecap: round; opacity: 0.13; }
.links { stroke: var(--red); stroke-width: 3.5; stroke-linecap: round; opacity: 0.75; }

.strands { fill: none; stroke: var(--pen); stroke-width: 6; opacity: 0.75; }
.strands [data-bond="clash"] { stroke-width: 4.5; stroke-dasharray: 12 10; }
.strands .short[data-bond="clash"] { stroke-dasharray: 7 6; }

@media (forced-colors: active) {
  .links,
  .strands { opacity: 1; }
}
