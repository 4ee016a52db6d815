/* It fills the stage, unless that would crop its highest throws or the people at its sides. */
.scene {
  display: block;
  width: min(100cqw, 300cqh);
  height: min(100cqh, 100cqw / 1.5);
  user-select: none;
  -webkit-user-select: none;
}

text { font-weight: 700; text-anchor: middle; }

.mark { opacity: 0.45; }
.mark path { stroke: #fff; stroke-dasharray: 2 7; stroke-linecap: round; }
.mark text { font-size: 14px; fill: #fff; }
.mark.aimed { opacity: 1; }
.mark.aimed text { font-size: 20px; fill: var(--gold); }

.on-ice { transition: translate 0.3s ease-out; }

.aim path { fill: none; stroke: var(--gold); stroke-width: 2.5; stroke-dasharray: 7 6; }
.aim circle { fill: var(--gold); }

.trail { fill: none; stroke: var(--skin); stroke-width: 2; opacity: 0.4; }
.flying { filter: drop-shadow(0 1px 2px #06131ccc); }
.wriggle { animation: wriggle 0.55s ease-in-out infinite alternate; }
.countdown circle { fill: var(--night); stroke: var(--paper); }
.countdown text { font-size: 13px; fill: var(--paper); }

.shout { animation: pop 0.25s ease-out; }
.shout path { fill: #c22f2a; }
.shout text { font: 700 17px var(--font-heading); fill: #fff; }
.shout.good path { fill: var(--paper); }
.shout.good text { fill: #0f6445; }

@keyframes pop { from { scale: 0.3; } 70% { scale: 1.12; } }

@keyframes wriggle {
  from { transform: rotate(-4deg) skewX(-4deg); }
  to { transform: rotate(4deg) skewX(4deg); }
}
