section { --arcs-height: 10rem; margin-top: 14px; padding-top: 16px; box-shadow: inset 0 0 0 1px #ffd45c40; }

header { display: flex; flex-wrap: wrap; align-items: baseline; gap: 0 14px; margin-bottom: 12px; }
p { margin: 0; color: var(--faint); }
strong { margin-left: auto; font: 700 1.2rem var(--font-heading); color: var(--gold); }
.unreadable { margin-bottom: 12px; text-align: center; color: var(--gold); }
.nothing-yet { padding: 20px 0 36px; text-align: center; }

@variant narrow {
  section { --arcs-height: 6.5rem; }
  header { display: grid; padding-inline: 6px; }
  strong { margin-left: 0; }
}
