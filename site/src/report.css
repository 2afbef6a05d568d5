.report { display: flex; flex-wrap: wrap; gap: 32px; max-width: 1080px; margin: 0 auto; }
section { flex: 1 1 380px; min-width: 0; }
.figures { flex-basis: 600px; --background: var(--paper); --card: var(--paper); }
.figures :global(:is(th, td)) {
  background: var(--paper);
  border-color: #d8d0ba;
  font: 0.875rem var(--typed);
}

/* A friend's column is wide, and the table is squeezed so that it needn't be scrolled to. */
.with-friend :global(:is(th, td)) { padding-inline: 6px; white-space: normal; }
.figures :global(td:not(:first-child, :nth-child(5))), .unbroken { white-space: nowrap; }

@media (max-width: 520px) {
  .figures :global(:is(th, td)) { padding-inline: 4px; font-size: 0.75rem; white-space: normal; }
  .figures { padding-inline: 14px; }
}

@media (max-width: 389px) {
  .with-friend { margin-inline: -12px; padding-inline: 4px; }
  .with-friend :global(.data-table) { margin-inline: 0; padding-inline: 0; }
  .with-friend :global(:is(th, td)) { padding-inline: 2px; font-size: min(0.75rem, 3.7vw); }
}
