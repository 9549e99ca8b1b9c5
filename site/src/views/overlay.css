svg { position: absolute; inset: 0; width: 100%; height: 100%; overflow: visible; pointer-events: none; }

.searched { fill: none; stroke: var(--amber); stroke-width: 6; }
.cleared { fill: none; stroke: var(--red); stroke-width: 3; stroke-dasharray: 11 8; }
.beams { stroke: var(--witness); stroke-width: 76; stroke-linecap: round; opacity: 0.13; }
.links { stroke: var(--red); stroke-width: 3.5; stroke-linecap: round; opacity: 0.75; }
