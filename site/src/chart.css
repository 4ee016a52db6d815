/* margins_px in this_round.stet follows the width of the labels' column. */
.chart {
  --beats: minmax(calc(var(--columns) * var(--least-column)), 1fr);
  display: grid;
  grid-template-columns: 3.4rem var(--beats);
  gap: 4px 0;
}

.chart > :first-child { grid-column: 2; }
.label { padding-top: 3px; font-size: 0.75rem; color: var(--faint); }

.arcs {
  display: block;
  width: 100%;
  height: var(--arcs-height, 5rem);
  border-bottom: 1px solid #ffffff40;
}

.arc, .losing, .playhead { fill: none; stroke-linecap: round; vector-effect: non-scaling-stroke; }
.arc { stroke: var(--skin); stroke-width: 1.5; }
.arc.in_streak { stroke-width: var(--streak-stroke, 3.5); }
.arc.sold { opacity: 0.7; }
.arc.aloft { stroke-width: 2; stroke-dasharray: 5 5; }
.arc.wasted { stroke: var(--faint); stroke-dasharray: 1 4; }
.arc.planned { stroke: #fff; stroke-width: 2.5; stroke-dasharray: 5 5; }
.losing { fill: #ff3b3066; stroke: #fff; stroke-width: 4; }
.playhead { stroke: #ffffff66; }
.streak { fill: #ffffff12; }

ol {
  display: grid;
  grid-template-columns: repeat(var(--columns), minmax(0, 1fr));
  margin: 0;
  padding: 0;
  list-style: none;
}

li { display: grid; justify-items: center; align-content: start; margin: 0; }
li small { font-size: 0.75rem; line-height: 1.3; color: var(--paper); }

abbr {
  display: grid;
  place-content: center;
  width: min(1.5rem, 100% - 1px);
  height: 1.5rem;
  border: 1.5px solid var(--skin);
  font-size: 0.78rem;
  font-weight: 700;
  text-decoration: none;
  color: var(--skin);
  cursor: default;
}

.ticket-row abbr { border-radius: 3px; }
.served abbr, .ice-row abbr { color: var(--night); background: var(--skin); }
.missed abbr { border-color: #ffffff30; color: var(--faint); text-decoration: line-through; }

.ice-row { min-height: 2.5rem; }
.ice-row abbr { border-radius: 1rem; }
.thrown abbr { color: var(--skin); background: none; border-color: transparent; }

@variant narrow {
  .chart { grid-template-columns: var(--beats); }
  .chart > :first-child { grid-column: 1; }
  .label { display: none; }
  .fitted abbr { height: 1.15rem; max-width: 1.15rem; border-width: 1px; font-size: 0.6rem; }
  .fitted li small { font-size: 0.62rem; }
  .fitted .ice-row { min-height: 2rem; }
}

/* Forced colors leave an SVG's own alone, though they change what's behind it. */
@media (forced-colors: active) {
  .arcs { border-color: CanvasText; }
  .arc, .arc.wasted, .losing, .playhead { stroke: CanvasText; }
  .arc.planned { stroke: Highlight; stroke-width: 4; }
  .playhead { stroke-width: 2; }
  .served abbr { forced-color-adjust: none; border-color: CanvasText; color: Canvas; background: CanvasText; }
}
