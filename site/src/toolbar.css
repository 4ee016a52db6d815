header { display: flex; flex-wrap: wrap; align-items: center; gap: 6px 18px; }
h1 { margin: 0; font-size: 1.6rem; color: var(--salmon); }
.actions { display: flex; margin-left: auto; }

@media (max-width: 1100px) {
  .actions span { position: absolute; clip-path: inset(50%); }
}

@media (max-width: 720px) {
  header { column-gap: 0; }
  h1 { width: 100%; padding-left: 4px; font-size: 1.25rem; }
  button { padding-inline: 7px; font-size: 0.8rem; }
}
