section { margin-top: 14px; scroll-margin: 16px; }
h2 { margin: 0 18px 12px; }

ul {
  display: grid;
  grid-template-columns: repeat(4, minmax(0, 1fr));
  gap: 12px;
  margin: 0;
  padding: 0;
  list-style: none;
}

li { display: grid; margin: 0; }

button {
  --arcs-height: 3.6rem;
  --streak-stroke: 2;
  display: grid;
  grid-template: auto 1fr minmax(3.6rem, auto) auto / minmax(0, 1fr);
  gap: 2px;
  padding: 14px 18px;
  border-radius: 12px;
  text-align: left;
  white-space: normal;
  color: var(--paper);
  background: var(--panel);
}

button:hover { background: #1c4357; }
button[aria-current="true"] { box-shadow: inset 0 0 0 2px var(--salmon); }

b { font: 700 1.15rem var(--font-heading); }
small { align-self: start; margin-bottom: 6px; color: var(--faint); }
small span { white-space: nowrap; }
.blurb { align-self: center; font-size: 0.88rem; line-height: 1.3; }
.record { display: flex; align-items: center; gap: 5px; margin-top: 6px; font-size: 0.85rem; color: var(--faint); }
.record.perfect { font-weight: 700; color: var(--gold); }

@variant medium {
  ul { grid-template-columns: repeat(2, minmax(0, 1fr)); gap: 8px; }
  button { padding: 12px; }
  .blurb { font-size: 0.78rem; }
}

/* The look would leave the current card in this page's own colors. */
@media (forced-colors: active) {
  button { forced-color-adjust: auto; }
  button[aria-current="true"] { outline: 4px solid Highlight; outline-offset: -4px; }
  button:focus-visible { outline-offset: 2px; }
}
