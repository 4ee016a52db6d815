.rail { display: grid; gap: 8px; min-width: 0; }

.tickets {
  position: relative;
  height: 6.1rem;
  margin: 0;
  padding: 0;
  list-style: none;
  border-top: 5px solid #8fa9b8;
  border-radius: 3px;
}

.ticket {
  position: absolute;
  inset: 0 auto 0 0;
  width: calc(100% / 7);
  margin: 0;
  padding: 0 4px;
  container-type: inline-size;
  transition: translate 0.22s ease-out;
}

.slip {
  display: grid;
  grid-template-columns: minmax(0, 1fr);
  align-content: center;
  justify-items: center;
  height: 100%;
  padding: 0 5% 6px;
  line-height: 1.25;
  color: var(--ink);
  background: var(--paper);
  mask: var(--torn-edge);
}

.slip small { color: #6b5d4a; font-size: 0.7rem; white-space: nowrap; }
.slip b { font-size: min(0.9rem, 20cqw); }
.slip :global(svg) { max-width: 5.2rem; }
.slip.blank { background: #ffffff0f; }

.out-of-reach .slip { opacity: 0.42; }
.hinted .slip { box-shadow: inset 0 0 0 3px #f0b519; }
.aimed .slip { background: #ffe68f; box-shadow: inset 0 0 0 4px #f0b519; }
.aimed .slip.blank { background: #ffd45c33; }

.stamp {
  position: absolute;
  top: 0;
  left: 50%;
  translate: -50% -62%;
  rotate: -4deg;
  display: flex;
  align-items: center;
  gap: 2px;
  padding: 2px 8px 2px 5px;
  border-radius: 1rem;
  font-size: 0.75rem;
  font-weight: 700;
  color: #fff;
  background: #c22f2a;
}

.stamp.good { background: #147a55; }
.stamp.hint { color: var(--ink); background: var(--gold); box-shadow: 0 0 0 2px var(--panel); }

.meter { display: grid; grid-template-columns: repeat(7, 1fr); }

.notch {
  position: relative;
  height: 1.75rem;
  margin: 0 4px;
  overflow: hidden;
  border-radius: 6px;
  font-weight: 700;
  line-height: 1.75rem;
  text-align: center;
  background: #ffffff1c;
}

.notch span { position: relative; }
.notch.missing { background: repeating-linear-gradient(135deg, #ffffff12 0 3px, #0000 3px 8px); }
.notch.aimed { color: var(--ink); background: #c9a64a; }
.fill { position: absolute; inset: 0 auto 0 0; background: #ffd45c44; }
.aimed .fill { background: var(--gold); }

@variant small-stamps {
  .stamp { gap: 1px; padding: 2px 5px 2px 3px; font-size: 0.65rem; }
}

@variant small-tickets {
  .tickets { height: 4.7rem; }
  .ticket { padding: 0 1.5px; }
  .notch { margin: 0 1.5px; }
  .slip { padding-inline: 2px; }
  .slip small { font-size: 0.6rem; }
  .stamp { padding: 3px; }
  .stamp span { position: absolute; clip-path: inset(50%); }
}

/* Forced colors take away backgrounds and shadows, unless they're the theme's own. */
@media (forced-colors: active) {
  .slip, .notch { forced-color-adjust: none; color: CanvasText; background: Canvas; box-shadow: inset 0 0 0 1px; }
  .slip { mask: none; }
  .slip small { color: inherit; }
  .slip.blank, .notch.missing { background: Canvas; box-shadow: inset 0 0 0 1px GrayText; }
  .hinted .slip { box-shadow: inset 0 0 0 4px Highlight; }
  .aimed .slip, .aimed .slip.blank, .notch.aimed { color: HighlightText; background: Highlight; box-shadow: none; }
  .fill { top: auto; height: 4px; background: Highlight; }
  .aimed .fill { background: HighlightText; }
  .stamp { border: 1px solid; }
}
