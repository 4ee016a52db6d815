.aids { position: relative; display: grid; grid-auto-rows: 1fr; gap: 8px; }

button {
  display: grid;
  place-content: center;
  gap: 2px;
  height: auto;
  padding: 0;
  border-radius: 10px;
  font-size: 0.8rem;
  color: var(--paper);
  background: #ffffff1c;
  /* Quick taps are several take backs, and not a zoom. */
  touch-action: manipulation;
}

button:enabled:hover { background: #ffffff30; }
button span { display: flex; justify-content: center; align-items: center; gap: 6px; }
kbd { padding: 0 4px; border: 1px solid; font-size: 0.7rem; line-height: 1.3; color: var(--faint); background: none; }

@media (hover: none) { kbd { display: none; } }
@variant compact { button { font-size: 0.75rem; } }
