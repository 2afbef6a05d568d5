/* The poster is never scaled. It may run to the window's sides, and scrolls if it's still too wide. */
.wall { margin: 0 -12px; padding: 8px 0 40px; overflow-x: auto; }

.poster {
  position: relative;
  width: fit-content;
  margin: 0 auto;
  background: var(--paper);
  box-shadow: var(--lifted);
}

/* It comes off the typewriter a line at a time. */
@media (prefers-reduced-motion: no-preference) {
  canvas { animation: print 1.2s steps(24); }
}

@keyframes print {
  from { clip-path: inset(0 0 100% 0); }
  to { clip-path: inset(0); }
}
