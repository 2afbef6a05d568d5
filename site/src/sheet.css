/* The shadows are the edges of the other sheets in the stack. */
.sheet {
  display: flex;
  flex-direction: column;
  min-height: 0;
  background: var(--paper);
  box-shadow: 3px 3px 0 #1b2a52, 6px 6px 0 #e4ddca, 9px 9px 0 #1b2a52, var(--lifted);
}

/* The canvas stays in the middle, so it's cropped evenly. */
#crop { display: flex; justify-content: center; align-items: center; min-height: 0; overflow: hidden; }

.sheet-heading {
  display: flex;
  flex: none;
  justify-content: space-between;
  align-items: end;
  width: 100%;
  height: 32px;
  margin: 0;
  padding: 0 20px;
  font: 0.8125rem var(--typed);
  letter-spacing: 0.08em;
  color: #6d6655;
}

:global(:is(.snug, .sideways)) .sheet-heading { height: 16px; font-size: 12px; }

:global(.sideways) .sheet { grid-area: 1 / 1 / 3; height: 100%; box-shadow: var(--lifted); }

@media (max-width: 360px) {
  .sheet { margin-inline: -12px; }
}

@media (min-width: 700px) and (min-height: 720px) {
  .sheet { padding-bottom: 32px; }
}
