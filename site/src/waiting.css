.request-card { display: grid; justify-items: center; gap: 8px; text-align: center; }
.request-card p { max-width: 30rem; margin: 0; }
.request-card.enlarged { zoom: 3; }
.pinched { position: fixed; width: 100%; padding: 16px; background: var(--desk); translate: -50% -50%; }
#request { font: bold 1rem/1.3 var(--typed); color: var(--brass); }
