.help { width: min(34rem, 100vw - 20px); color: var(--paper); background: var(--panel); }
h2 { font-size: 1.5rem; outline: none; }

.kinds { display: grid; grid-template-columns: repeat(5, 1fr); gap: 10px; margin: 14px 0; padding: 0; list-style: none; }
.kinds li { margin: 0; font-size: 0.8rem; text-align: center; }

ol { display: grid; gap: 6px; margin: 0; padding-left: 1.3rem; }
b { color: var(--gold); }
p { margin: 14px 0; color: var(--faint); }

@variant narrow { .help { padding: 14px; font-size: 0.82rem; } }
