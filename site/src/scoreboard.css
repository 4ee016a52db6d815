.scoreboard {
  position: absolute;
  inset: 14px 20px auto;
  display: flex;
  justify-content: space-between;
  align-items: start;
  text-shadow: 0 1px 3px #06131c99;
}

h2 { margin: 0; font-size: 1.5rem; }
hgroup p { max-width: 16rem; margin: 2px 0 0; font-size: 0.88rem; line-height: 1.3; color: #dcebf2; }

dl { display: flex; gap: 26px; margin: 0; text-align: center; }
dt { font-size: 0.72rem; letter-spacing: 0.08em; text-transform: uppercase; color: #dcebf2; }
dd { margin: 0; font: 700 2rem/1.1 var(--font-heading); }
dd small { font-size: 1rem; color: #dcebf2; }

mark {
  position: absolute;
  top: 3.75rem;
  right: 0;
  padding: 1px 10px;
  border-radius: 1rem;
  font-size: 0.85rem;
  font-weight: 700;
  text-shadow: none;
  color: var(--ink);
  background: var(--gold);
}

.talk { display: flex; justify-content: center; align-items: center; background: var(--panel); }
.talk button { flex: none; height: 1.9rem; min-height: 0; padding: 0 10px; border: 0; font-size: 0.85rem; font-weight: 700; color: var(--ink); background: var(--gold); }

.commentary {
  min-height: 2.3rem;
  margin: 0;
  padding: 8px 12px 6px;
  font-size: 0.95rem;
  text-align: center;
}

.commentary span { color: var(--faint); }
.commentary .hint { color: var(--gold); }

@variant compact {
  .scoreboard { inset: 8px 10px auto; }
  h2 { max-width: 7rem; font-size: 1rem; line-height: 1.15; }
  hgroup p { display: none; }
  dl { gap: 9px; }
  dt { font-size: 0.55rem; letter-spacing: 0.02em; }
  dd { font-size: 1.2rem; }
  dd small { font-size: 0.7rem; }
  mark { top: 2.4rem; font-size: 0.7rem; }

  /* Its height is fixed, so that a long sentence can't move the button from under a finger. */
  .commentary { display: grid; align-content: center; height: 3rem; padding: 4px 4px 0; font-size: 0.8rem; line-height: 1.2; }
  .talk button { height: 2.4rem; margin: 4px 8px 0 4px; padding: 0 7px; font-size: 0.75rem; }
}
