.dawn { --top: #17355c; --middle: #4a6791; --low: #f0b394; --hills: #46527f; --sea: #2b4f75; --sun: #ffe6b8; }
.day { --top: #1b5588; --middle: #3c83b1; --low: #b3dbe2; --hills: #4a7d9c; --sea: #226384; --sun: #fffbe0; }
.dusk { --top: #231f4d; --middle: #5b3f78; --low: #ea8f74; --hills: #45366b; --sea: #2e3364; --sun: #ffc78a; }
.night { --top: #08152b; --middle: #132c4d; --low: #2c587a; --hills: #1a3553; --sea: #10294a; --sun: #e6f0f5; }

.sky-top { stop-color: var(--top); }
.sky-middle { stop-color: var(--middle); }
.sky-low { stop-color: var(--low); }
.stars { stroke: #fff; stroke-width: 2.5; stroke-linecap: round; opacity: 0.55; }
.day .stars { display: none; }
.sun { fill: var(--sun); }
.far-hills { fill: var(--hills); }
.snow { fill: #fff; opacity: 0.6; }
.near-hills { fill: color-mix(in srgb, var(--hills) 60%, #0b1f2c); }
.sea { fill: var(--sea); }
.glints { stroke: var(--low); stroke-width: 2; stroke-linecap: round; opacity: 0.4; }
.ferry { fill: #dfe8ee; opacity: 0.55; }

.deck { fill: #4b382f; }
.planks { stroke: #3a2a24; stroke-width: 2; }
.railing { fill: none; stroke: #132836; stroke-width: 5; }
.wire { fill: none; stroke: #0b1f2c; stroke-width: 1.5; }
.glow { fill: var(--gold); opacity: 0.16; }
.bulb { fill: #ffe9a8; }

.tile { fill: #1f6f74; }
.grout { stroke: #17565b; stroke-width: 2; }
.counter-top { fill: #d5e0e5; }
.sign { fill: #10303a; stroke: #e9c882; stroke-width: 1.5; }
.sign-text { font: 700 16px var(--font-heading); fill: #e9c882; text-anchor: middle; }
.ice { fill: #dff2f7; }
.facets { fill: none; stroke: #b3d9e6; stroke-width: 3; stroke-linejoin: round; }

/* A small screen shows only the middle of the scene, which would cut the sign in two and put the
   lights behind the scores. */
@variant medium-or-low {
  .sign, .sign-text, .wire, .glow, .bulb { display: none; }
}
