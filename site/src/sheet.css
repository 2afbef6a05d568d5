/* The shadows are the edges of the other sheets in the stack. */
.sheet {
  display: flex;
  flex-direction: column;
  align-items: center;
  overflow: hidden;
  background: var(--paper);
  box-shadow: 3px 3px 0 #1b2a52, 6px 6px 0 #e4ddca, 9px 9px 0 #1b2a52, var(--lifted);
}

.sheet-heading {
  display: flex;
  justify-content: space-between;
  align-items: end;
  width: 100%;
  height: 32px;
  margin: 0;
  padding: 0 20px;
  font: 0.8125rem var(--typed);
  letter-spacing: 0.08em;
  color: #6d6655;
}

@media (min-width: 700px) and (min-height: 720px) {
  .sheet { padding-bottom: 32px; }
}
