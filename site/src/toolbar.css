header { --tool-padding: 9px; display: flex; align-items: center; }
h1 { margin: 0 18px 0 0; font-size: 1.6rem; white-space: nowrap; color: var(--salmon); }

.segmented { background: var(--panel); }
.segmented button { color: var(--faint); }
.segmented [aria-pressed="true"] { color: var(--ink); background: var(--paper); }

/* With a touch screen's larger type, these wouldn't fit in a row. */
.segmented button, .actions button { font-size: 0.875rem; }

.actions, .extras { display: flex; }
.actions { margin-left: auto; }
.ghost { padding-inline: var(--tool-padding); background: none; }
.ghost:hover { background: var(--panel); }
.actions [aria-pressed="true"] { color: var(--ink); background: var(--paper); }

@variant icons-only {
  .actions span { position: absolute; width: 1px; overflow: hidden; clip-path: inset(50%); }
}

@variant narrow {
  header { display: grid; grid-template-columns: auto 1fr; justify-items: start; }
  h1 { margin: 0 0 0 4px; font-size: 1.25rem; }
  .extras { grid-area: 1 / 2; margin-left: auto; }
  .segmented button { padding-inline: 8px; font-size: 0.8rem; }
}

@variant small-phone { .actions { --tool-padding: 7px; } }

@variant tiny-phone {
  .segmented button { padding-inline: 4px; font-size: 0.75rem; }
  .actions { --tool-padding: 5px; }
}

@variant one-row-toolbar {
  header { display: flex; }
  h1 { margin-right: 10px; }
  .extras { margin-left: 0; }
}

@media (forced-colors: active) {
  :is(.segmented, .actions, .extras) button[aria-pressed="true"] { color: HighlightText; background: Highlight; }
  /* Every button gets a border, which needs room. */
  .actions button { padding-inline: calc(var(--tool-padding) - 2px); }
}
