.welcome {
  display: grid;
  grid-template-columns: minmax(0, 1fr);
  justify-items: center;
  max-width: 1080px;
  margin: 0 auto;
  padding-top: clamp(24px, 6vh, 64px);
  text-align: center;
}

h1 { margin: 0; font-size: clamp(1.875rem, 6vw, 3.75rem); line-height: 1.1; }
.lead { margin: 14px 0 0; font-size: clamp(1.0625rem, 2vw, 1.3125rem); color: var(--dim-chalk); }
button { min-height: 52px; padding: 0 32px; font: bold 1.125rem var(--typed); }

.for-a-child { margin-top: 12px; }
.for-a-child p { margin: -6px 0 0; font-size: 0.9375rem; color: var(--dim-chalk); }

/* Lengths in the fan are shares of its width, so that it keeps its shape on any screen. */
.fan { container-type: inline-size; position: relative; width: 100%; aspect-ratio: 100 / 27; margin: 32px 0 0; }

/* Each sheet lies under the one before it, and turns about a point far below the fan. */
.copy {
  position: absolute;
  z-index: calc(20 - var(--place));
  top: 0;
  left: 44cqw;
  display: grid;
  align-content: start;
  justify-content: end;
  justify-items: center;
  gap: 1.4cqw;
  width: 12cqw;
  height: 18cqw;
  padding: 1cqw 0.5cqw;
  background: var(--paper);
  box-shadow: 1px 0 0 #b7ae96, 0 0.5cqw 0.4cqw -0.3cqw rgb(0 0 0 / 0.4);
  transform-origin: 50% 130cqw;
  rotate: calc((var(--place) - 10.5) * 1.95deg);
}

.copy span { font: 1.3cqw/1 var(--typed); color: #6d6655; }
.copy :global(svg) { width: 3.1cqw; height: 3.1cqw; }
.copy :global(svg:nth-of-type(2)) { width: 1.9cqw; height: 1.9cqw; }
.copy :global(svg:nth-of-type(3)) { width: 1cqw; height: 1cqw; }

@media (prefers-reduced-motion: no-preference) {
  .copy { animation: spread 1.1s cubic-bezier(0.2, 0.8, 0.2, 1); }
}

@keyframes spread {
  from { rotate: 0deg; }
}

ol {
  display: grid;
  grid-template-columns: repeat(auto-fit, minmax(220px, 1fr));
  gap: 20px 40px;
  width: 100%;
  max-width: 940px;
  margin: 44px 0 0;
  padding: 0 8px;
  list-style: none;
  text-align: left;
}

li { margin: 0; padding-top: 12px; border-top: 1px solid rgb(255 255 255 / 0.2); }
h2 { margin: 0 0 4px; font-size: 1rem; color: var(--brass); }
.small-print { margin: 32px 0 0; font-size: 0.9375rem; color: var(--dim-chalk); }

/* A phone has room for only the first half of the stack. */
@media (max-width: 620px) {
  .fan { aspect-ratio: 100 / 52; }
  .copy { left: 40cqw; width: 20cqw; height: 38cqw; gap: 3cqw; padding: 2cqw 0.8cqw; }
  .copy { transform-origin: 50% 140cqw; rotate: calc((var(--place) - 5.5) * 3.5deg); }
  .copy:nth-child(n + 11) { display: none; }
  .copy span { font-size: 3cqw; }
  .copy :global(svg) { width: 6.2cqw; height: 6.2cqw; }
  .copy :global(svg:nth-of-type(2)) { width: 4cqw; height: 4cqw; }
  .copy :global(svg:nth-of-type(3)) { width: 2.2cqw; height: 2.2cqw; }
}
