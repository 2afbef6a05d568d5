.keys { display: grid; justify-items: center; gap: 14px; padding-top: 24px; }

/* It keeps to one line, so that a long hint can't push the keys off the screen or over the letter. */
.verdict { margin: 0; font: 1rem var(--typed); white-space: nowrap; }
.verdict.missed { color: #ffc2ae; }

.letter-keys { --columns: 10; display: grid; grid-template-columns: repeat(var(--columns), 54px); gap: 10px; }

.key, .space-bar {
  background: radial-gradient(circle at 50% 30%, #3a3a38, #141413 75%);
  color: var(--chalk);
  box-shadow: 0 4px 0 #0b1210, 0 6px 10px rgb(0 0 0 / 0.4);
  touch-action: manipulation;
  transition: translate 60ms, box-shadow 60ms;
}

.key {
  display: grid;
  place-items: center;
  width: 100%;
  aspect-ratio: 1;
  padding: 0;
  border: 3px solid #c9c5b8;
  border-radius: 50%;
}

.key :global(svg) { width: 21px; height: 21px; }

.space-bar {
  width: min(100%, 340px);
  min-height: 44px;
  margin-top: 6px;
  border-radius: 10px;
  background: linear-gradient(#333331, #141413);
  font: 0.9375rem var(--typed);
  text-align: center;
  justify-content: center;
}

.key:hover, .space-bar:hover { color: var(--brass); }
.key:active, .space-bar:active { translate: 0 3px; box-shadow: 0 1px 0 #0b1210; }

@media (max-width: 680px) {
  .keys { gap: 12px; padding-top: 18px; }
  .verdict { font-size: min(0.875rem, 4vw); }
  .letter-keys { --columns: 5; grid-template-columns: repeat(var(--columns), min(50px, 15vw)); }
}

/* Four keys fit on one row in any upright window. */
.four .letter-keys { --columns: 4; }

/* These are in pixels, since the letter needs all the rest of the window. */
:global(:is(.snug, .sideways)) .keys {
  --key: clamp(40px, min(8.2svh, 15vw), 50px);
  --between: clamp(4px, 5svh - 20px, 10px);
  gap: var(--between);
  padding: calc(var(--between) + 4px) 0 var(--between);
}

:global(:is(.snug, .sideways)) .verdict { font: min(14px, 4vw)/16px var(--typed); }
:global(:is(.snug, .sideways)) .letter-keys { grid-template-columns: repeat(var(--columns), var(--key)); gap: var(--between) 8px; }
:global(:is(.snug, .sideways)) .space-bar { max-width: 280px; min-height: calc(var(--key) - 4px); margin-top: 2px; padding: 0; font-size: 14px; }

/* Beside the letter there's height to spare, but a narrow column has fewer than five keys to a row. */
:global(.sideways) .keys {
  --key: clamp(40px, (var(--keys-width) - 60px) / 5, 50px);
  --between: clamp(4px, (var(--keys-width) - 150px) / 12, 10px);
  padding-inline: 8px;
}

:global(.sideways) .verdict { display: grid; align-items: center; height: 32px; font-size: 13px; white-space: normal; text-align: center; }
:global(.sideways) .letter-keys { display: flex; flex-wrap: wrap; justify-content: center; max-width: calc(5 * var(--key) + 32px); }
:global(.sideways) .key { width: var(--key); }
:global(.sideways) .space-bar { font-size: 13px; line-height: 16px; white-space: normal; }

/* A narrow column would leave the fourth key by itself. */
@media (max-width: 540px) {
  :global(.sideways) .four .letter-keys { max-width: calc(2 * var(--key) + 8px); }
}
