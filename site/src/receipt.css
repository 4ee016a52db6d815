section {
  position: absolute;
  top: 0;
  left: 50%;
  width: 16.5rem;
  margin-left: -8.25rem;
  padding: 18px 18px 26px;
  color: var(--ink);
  background: var(--paper);
  mask: var(--torn-edge);
  animation: print 0.5s 0.3s ease-out backwards;
}

h2 { font-size: 1.8rem; text-align: center; }

dl { display: grid; gap: 4px; margin: 10px 0 14px; padding: 10px 0; border-block: 2px dashed #c9b995; }
dl div { display: flex; justify-content: space-between; }
dt { font-size: inherit; color: inherit; }
dd { margin: 0; font-weight: 700; }
mark { padding: 1px 7px; border-radius: 1rem; font-size: 0.75rem; font-weight: 700; background: var(--gold); }

p { margin: -6px -12px 10px; font-size: 0.85rem; font-weight: 700; text-align: center; color: #a92a1f; }

footer { display: flex; flex-wrap: wrap; gap: 8px; }
button { flex: auto; padding-inline: 6px; }

@keyframes print { from { translate: 0 -100%; } }

@variant compact {
  section { left: 0; width: 100%; margin: 0; padding: 10px max(10px, 50% - 10.25rem) 20px; font-size: 0.9rem; }
  h2 { font-size: 1.4rem; }
  dl { gap: 1px; margin: 4px 0 10px; padding: 6px 0; }
  p { margin: -4px 0 6px; }
  footer { gap: 6px; }
  button { font-size: 0.8rem; }
}
