.fishmonger { --face: #f0bd98; --shirt: #f3ecdc; transition: translate 0.12s; }
.wrapper { --face: #b97c55; --shirt: #f3ecdc; --hair: #23181a; }

.complexion-0 { --face: #f4c9a8; --hair: #b5622d; }
.complexion-1 { --face: #8f5d3e; --hair: #1d1517; }
.complexion-2 { --face: #d9a273; --hair: #d9dde0; }
.coat-0 { --coat: #c9824a; --knit: #2f6f8f; }
.coat-1 { --coat: #6f86b8; --knit: #e9c882; }
.coat-2 { --coat: #a8556a; --knit: #e8e2d2; }
.coat-3 { --coat: #5c9079; --knit: #d86a4a; }
.coat-4 { --coat: #8c74ad; --knit: #79b8a8; }

.face { fill: var(--face); }
.hair { fill: var(--hair); }
.beard { fill: #b8612f; }
.hat { fill: #ffcb3d; }
.knit { fill: var(--knit); }
.shirt { fill: var(--shirt); }
.apron { fill: #f4702f; }
.coat { fill: var(--coat); }
.glove { fill: #2f8f94; }
.paper { fill: #e6c996; stroke: #b89660; stroke-linejoin: round; }
.slip rect { fill: var(--paper); }

.eyes, .mouth, .arm, .legs, .twine { fill: none; stroke-linecap: round; stroke-linejoin: round; }
.eyes { stroke: #1c1414; stroke-width: 4; }
.mouth { stroke: #3a1712; stroke-width: 2; }
.mouth.open { fill: #fff; stroke-width: 1.2; }
.arm { stroke: #ddd2bb; stroke-width: 15; }
.legs { stroke: #17222e; stroke-width: 9; }
.twine { stroke: #a92a1f; stroke-width: 2; }

.swing { transform-origin: 422px 258px; animation: swing 0.4s ease-out; }
.catch { transform-origin: 756px 260px; animation: catch 0.3s ease-out; }
.picked-up { animation: picked-up 0.4s ease-in-out; }
.parcel { animation: handed-over 0.3s ease-out; }

@keyframes swing { 25% { rotate: -62deg; } }
@keyframes catch { 30% { rotate: -9deg; } }
@keyframes picked-up { from { translate: -136px 10px; } }
@keyframes handed-over { from { translate: -135px -50px; } }
