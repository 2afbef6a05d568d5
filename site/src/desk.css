.desk {
  display: flex;
  flex-wrap: wrap;
  justify-content: center;
  align-items: start;
  gap: 32px 40px;
  max-width: 1080px;
  margin: 0 auto;
}

/* It's never higher than the window, so it can be scrolled wholly into view. The paper gives way. */
#typewriter { display: flex; flex: 0 1 640px; flex-direction: column; min-width: 0; max-height: 100svh; }
:global(.roomy) #typewriter { padding-bottom: 8px; }

.progress { display: flex; align-items: center; gap: 16px; margin-bottom: 12px; }
.progress span { flex: none; font: 0.875rem var(--typed); color: var(--dim-chalk); }
.progress strong { color: #ffc2ae; }
.progress progress { flex: 1; height: 4px; background: rgb(0 0 0 / 0.3); }
progress::-webkit-progress-value { background: var(--brass); }
progress::-moz-progress-bar { background: var(--brass); }

/* The switch and the way back are here, and not with the keys, to take no room from the letter. */
.beside { flex: 0 1 400px; }
.beside .row { justify-content: space-between; }
aside { margin-top: 12px; }

:global(:is(.snug, .sideways)) .progress { margin-bottom: 0; }
:global(:is(.snug, .sideways)) .progress span { font: 13px/20px var(--typed); }

:global(.sideways) #typewriter {
  display: grid;
  flex-basis: calc(640px + var(--keys-width));
  grid-template: auto minmax(0, 1fr) / minmax(0, 1fr) var(--keys-width);
  align-items: center;
  height: min(100svh, 356px);
  margin-inline: -12px;
}

:global(.sideways) .progress { grid-area: 1 / 2; gap: 8px; padding: 4px 8px 0; }
:global(.sideways) .progress span { flex: initial; line-height: 16px; }
:global(.sideways) .progress progress { min-width: 0; }
