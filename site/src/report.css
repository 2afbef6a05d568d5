.report { display: flex; flex-wrap: wrap; gap: 32px; max-width: 1080px; margin: 0 auto; }
section { flex: 1 1 380px; min-width: 0; }
.figures { flex-basis: 600px; --background: var(--paper); --card: var(--paper); }
.figures :global(:is(th, td)) {
  background: var(--paper);
  border-color: #d8d0ba;
  font: 0.875rem var(--typed);
}

@media (max-width: 520px) {
  .figures :global(:is(th, td)) { padding-inline: 4px; font-size: 0.75rem; white-space: normal; }
  .figures :global(td:not(:first-child)) { white-space: nowrap; }
  .figures { padding-inline: 14px; }
}
