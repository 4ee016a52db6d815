svg { display: block; width: 100%; }

.skin { fill: var(--skin); }
.fin { fill: var(--fin); }
.belly { fill: #fff; opacity: 0.5; }
.head { fill: #6f9a4a; }
.crown { fill: #ffd45c; stroke: #b9821a; stroke-linejoin: round; }
.eye { fill: #fff; }
.pupil { fill: #14222e; }

.gill, .spots, .stripe { fill: none; stroke: var(--fin); stroke-linecap: round; }
.gill { stroke: #14222e; stroke-width: 1.3; opacity: 0.4; }
.spots { stroke: #14222e; stroke-width: 3.4; opacity: 0.55; }
.stripe { stroke-width: 4; }
