.report { display: flex; flex-wrap: wrap; gap: 32px; max-width: 1080px; margin: 0 auto; }
section { flex: 1 1 380px; min-width: 0; }
.figures { flex-basis: 600px; --background: var(--paper); --card: var(--paper); }
.figures :global(:is(th, td)) {
  background: var(--paper);
  border-color: #d8d0ba;
  font: 0.875rem var(--typed);
}

/* A rival's column is wide, and the table is squeezed so that it needn't be scrolled to. */
.with-rival :global(:is(th, td)) { padding-inline: 6px; white-space: normal; }
.figures :global(td:not(:first-child, :nth-child(n + 5))), .unbroken { white-space: nowrap; }

/* A name may be one long word. */
h2, .with-winners :global(:is(th:nth-child(5), td:nth-child(6))) { overflow-wrap: anywhere; }

@media (min-width: 641px) {
  .with-winners :global(:is(th, td):nth-child(6)) { min-width: calc(7ch + 22px); padding-inline-start: 16px; }
}

/* A phone has no room for a sixth column, so each size's winner goes under its figures. */
@media (max-width: 640px) {
  .with-winners :global(table) { display: grid; grid-template-columns: repeat(5, minmax(min-content, auto)); }
  .with-winners :global(:is(thead, tbody, tr)) { display: grid; grid-column: 1 / -1; grid-template-columns: subgrid; }
  .with-winners :global(:is(th, td)) { height: auto; max-width: none; align-content: center; }
  .with-winners :global(td) { padding-block: 6px 0; border-bottom: 0; }
  .with-winners :global(th:nth-child(6)) { position: absolute; clip-path: inset(50%); }
  .with-winners :global(td:nth-child(6)) { grid-column: 1 / -1; padding-block: 2px 6px; border-bottom: 1px solid #d8d0ba; color: var(--carbon); }
  .with-winners :global(td:nth-child(6))::before { content: "Saw further: "; }
}

@media (max-width: 520px) {
  .figures :global(:is(th, td)) { padding-inline: 4px; font-size: 0.75rem; white-space: normal; }
  .figures { padding-inline: 14px; }
}

@media (max-width: 389px) {
  .with-rival { margin-inline: -12px; padding-inline: 4px; }
  .with-rival :global(.data-table) { margin-inline: 0; padding-inline: 0; }
  .with-rival :global(:is(th, td)) { padding-inline: 2px; font-size: min(0.75rem, 3.7vw); }
}
