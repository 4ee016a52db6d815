.controls {
  display: grid;
  grid-template-columns: 4.75rem 10rem 1fr 11.5rem;
  gap: 14px;
  padding: 10px 18px 16px;
  background: var(--panel);
  user-select: none;
  -webkit-user-select: none;
}

.hand { display: grid; grid-template-rows: 1fr 1.75rem; gap: 8px; }

.held {
  display: grid;
  place-content: center;
  justify-items: center;
  margin: 0;
  border-radius: 10px;
  text-align: center;
  background: var(--night);
}

.held :global(svg) { width: 7.4rem; animation: slide-in 0.22s ease-out; }
.held small { color: var(--faint); }

.waiting {
  display: grid;
  grid-template-columns: repeat(4, 1fr);
  align-items: center;
  gap: 4px;
  margin: 0;
  padding: 0 5px;
  list-style: none;
  border-radius: 6px;
  background: #dff2f7;
}

.waiting li { max-width: 3.2rem; margin: 0; }

.throw {
  position: relative;
  display: grid;
  place-content: center;
  gap: 2px;
  height: auto;
  margin-bottom: 6px;
  border: 0;
  border-radius: 16px;
  color: #2b120a;
  background: var(--salmon);
  box-shadow: 0 6px 0 #b8452a;
  touch-action: none;
  -webkit-touch-callout: none;
  transition: translate 0.06s, box-shadow 0.06s;
}

.throw b { font: 700 1.4rem var(--font-heading); }
.throw small { color: inherit; font-size: 0.85rem; }
#your-turn small { white-space: normal; }
.throw kbd { justify-self: center; margin-top: 4px; padding: 1px 16px; border: 1px solid; color: inherit; background: none; }
.throw.down { translate: 0 5px; background: var(--gold); box-shadow: 0 1px 0 #b9821a; }
.throw[aria-disabled="true"] { opacity: 1; color: var(--paper); background: var(--night); box-shadow: 0 6px 0 #06131c; }

.fuse { position: absolute; inset: auto 14px 12px; border-radius: 4px; background: #2b120a33; }
.fuse span { display: block; height: 8px; border-radius: 4px; background: #2b120a; }

@keyframes slide-in { from { translate: -30% 0; opacity: 0; } }

@variant no-key-label { .throw kbd { display: none; } }

@variant medium-or-low {
  .controls { grid-template-columns: 4.3rem 7rem 1fr 9.5rem; gap: 12px 6px; padding: 14px 8px 10px; }
  .held { font-size: 0.8rem; }
  .held :global(svg) { width: 6rem; }
}

@variant rail-above {
  .controls { grid-template-columns: 4.3rem minmax(6.5rem, 2fr) minmax(0, 4fr); }
  .controls > :global(.aids), .hand, .throw { grid-row: 2; }
  .controls > :global(.rail) { grid-column: 1 / -1; }
  .held { min-height: 5.2rem; }
}

@variant compact {
  .throw { padding-inline: 4px; white-space: normal; }
  .throw b { font-size: 1.25rem; }
}

@variant shallow-controls {
  .controls { row-gap: 8px; padding-block: 12px 6px; }
  .held { min-height: 4.2rem; }
  .held :global(svg) { width: 5rem; }
  .throw { line-height: 1.2; }
}

@media (forced-colors: active) {
  .fuse { outline: 1px solid ButtonText; }
  .fuse span { background: ButtonText; }
}
