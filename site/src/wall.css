/* The poster is never scaled. It may run to the window's sides, and scrolls if it's still too wide. */
.wall { margin: 0 -12px; padding: 8px 0 40px; overflow-x: auto; }

.poster {
  position: relative;
  width: fit-content;
  margin: 0 auto;
  background: var(--paper);
  box-shadow: var(--lifted);
}

.unprinted { position: absolute; inset: auto 0 0; background: var(--paper); }

@media (prefers-reduced-motion: reduce) {
  .unprinted { display: none; }
}

/* The pointer is the letter's own square. What shows is a rule and an arrow below it. */
#pointer { position: absolute; }
#pointer.waiting { opacity: 0; }
#pointer::before, #pointer::after { content: ""; position: absolute; background: var(--red-pencil); }
#pointer::before { inset: calc(100% + 7px) -1px auto; height: 1px; }

#pointer::after {
  top: calc(100% + 9px);
  left: calc(50% - 6px);
  width: 12px;
  height: 11px;
  clip-path: polygon(50% 0, 100% 100%, 0 100%);
}

.dock {
  position: sticky;
  bottom: 0;
  margin: 0 -12px -40px;
  padding: 0 12px 18px;
  background: var(--desk);
}

#count, .dock > button { position: absolute; top: 18px; }
#count { left: max(16px, 50% - 540px); font: 0.875rem/2rem var(--typed); color: var(--dim-chalk); }
.dock > button { right: max(8px, 50% - 540px); font: 0.875rem var(--typed); }

@media (max-width: 760px) {
  .dock { padding: 12px; }
  #count, .dock > button { top: 0; }
}

:global(:is(.snug, .sideways)) .dock { padding: 16px 0 0; }

:global(:is(.snug, .sideways)) #count,
:global(:is(.snug, .sideways)) .dock > button {
  top: 0;
  min-height: 24px;
  padding-block: 0;
  font: 13px/24px var(--typed);
}

/* style.css keeps this column free. */
:global(.sideways) .dock {
  position: fixed;
  inset: 0 0 0 auto;
  display: grid;
  align-content: center;
  width: var(--keys-width);
  margin: 0;
}

:global(.sideways) #count { left: 8px; }
