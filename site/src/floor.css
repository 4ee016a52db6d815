.fallen { animation: fall 0.55s cubic-bezier(0.5, -0.5, 0.8, 0.6); }

.fur { fill: #14161c; }
.bib { fill: #f3ecdc; }
.nose { fill: #fba6cb; }
.cat :is(.tail, .asleep, .awake) { fill: none; stroke-linecap: round; }
.tail { stroke: #14161c; stroke-width: 7; }
.asleep { stroke: #c9d3d9; stroke-width: 1.5; }
.awake { stroke: var(--gold); stroke-width: 6; }

@keyframes fall { from { translate: var(--from); rotate: 300deg; } }
