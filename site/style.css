@import "stet/look";
@import "./layouts.css";

@palette { color: #ff8562; gray: cool }

:root {
  --night: #0b1f2c;
  --panel: #153444;
  --faint: #a3bfcc;
  --paper: #fbf3e2;
  --ink: #1c2a33;
  --salmon: #ff8562;
  --gold: #ffd45c;
  --torn-edge: conic-gradient(from -45deg at bottom, #0000, #000 1deg 89deg, #0000 90deg) 50% / 10px 100%;
  --font-heading: "Rockwell", "Roboto Slab", "Iowan Old Style", Georgia, serif;
}

/* Whatever stands for a kind of salmon takes its colors from here. */
.king { --skin: #5f95f5; --fin: #3560b8; }
.sockeye { --skin: #f04c38; --fin: #a92a1f; }
.coho { --skin: #4fd0aa; --fin: #1c8a72; }
.pink { --skin: #fba6cb; --fin: #d3679b; }
.masu { --skin: #f7bd38; --fin: #ab7212; }

html, body { background: var(--night); }

/* margins_px in this_round.stet follows the side padding of `main` and `.panel`, in each layout. */
main {
  display: grid;
  grid-template-columns: minmax(0, 1fr);
  gap: 12px;
  /* A short window gets a narrower page, so that the scene and the controls fit in it together. */
  max-width: clamp(1060px, 300vh - 1260px, 1320px);
  margin: 0 auto;
  padding: 10px 20px 48px;
  color: var(--paper);
  background: none;
  outline: none;
}

h2 { margin: 0; font-size: 1.3rem; font-family: var(--font-heading); }

/* The stage gives up whatever height the rest needs. Below the least, the page scrolls instead. */
.first-screen { display: flex; flex-direction: column; gap: 12px; max-height: max(100svh - 12px, 34.5rem); }
.stall { display: flex; flex-direction: column; overflow: hidden; border-radius: 16px; background: var(--panel); }
.stage { position: relative; display: grid; place-items: end center; aspect-ratio: 3 / 1; min-height: 0; container-type: size; }

.panel { padding: 12px 18px 6px; border-radius: 16px; background: #102a39; }

/* In its usual corner, a toast would cover the big button. */
.toasts { --toasts-inset: 6rem auto auto 1rem; }

@variant medium { .stage { aspect-ratio: 2.2 / 1; } }

@variant narrow {
  main { padding-inline: 6px; }
  .stage { aspect-ratio: 3 / 2; }
  .panel { padding-inline: 8px; }
}

@variant side-by-side {
  .stall { display: grid; grid-template-columns: 1fr 1fr; }
  .stage { grid-row: span 2; aspect-ratio: auto; }
}

@media (prefers-reduced-motion: reduce) {
  *, ::before, ::after { animation: none !important; transition: none !important; }
}

@media (forced-colors: active) {
  mark { forced-color-adjust: none; }
}
