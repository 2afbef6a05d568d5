@import "stet/look";

@palette { color: #244280; gray: warm }

/* The page is the same by day and by night, since what's around a letter changes how it's seen. */
:root {
  --desk: #2c4640;
  --paper: rgb(246 241 228); /* This is the same as `paper` in carbons.stet. */
  --carbon: rgb(36 66 128);
  --red-pencil: #c23b2a;
  --green-pencil: #1d7a4c;
  --chalk: #f1ead7;
  --dim-chalk: #bfcabd;
  --brass: #e6c47a;
  --typed: "Courier Prime", "Liberation Mono", "Courier New", Courier, monospace;
  --font-sans: "Iowan Old Style", Charter, Georgia, "Liberation Serif", serif;
  --font-size: 1.0625rem;
  --radius: 4px;
  --lifted: 0 1px 2px rgb(0 0 0 / 0.3), 0 12px 32px rgb(0 0 0 / 0.28);
}

html { overflow-y: scroll; }
html, body { background: var(--desk); }

main {
  min-height: 100dvh;
  padding: 0 12px 40px;
  background: radial-gradient(90rem 50rem at 50% 0, #3d5d54, var(--desk)) no-repeat;
  color: var(--chalk);
  outline: none;
}

h1, h2, h3 { font-family: var(--typed); }
:focus-visible { outline-color: var(--brass); }

/* A canvas's pixels are never blended with their neighbors. */
canvas { display: block; flex: none; max-width: none; image-rendering: pixelated; }

/* A picture's colors are its meaning, so a high-contrast theme is kept from replacing them. */
[role="img"], figure { forced-color-adjust: none; }

.masthead {
  display: flex;
  align-items: center;
  max-width: 1080px;
  min-height: 56px;
  margin: 0 auto;
}

.masthead button { flex: none; font: 0.875rem var(--typed); color: var(--dim-chalk); }
.masthead h1 { margin: 0; font-size: clamp(0.75rem, 4vw, 1rem); }
.masthead .end { margin-inline-start: auto; }

@media (max-width: 420px) {
  .masthead button { padding-inline: 6px; }
  .masthead svg { display: none; }
}

#open-reader { max-width: 1080px; margin: -6px auto 8px; font: 0.875rem var(--typed); color: var(--dim-chalk); }
#open-reader strong { color: var(--chalk); }

/* A name may be one long word. */
#open-reader, dialog { overflow-wrap: anywhere; }

/* A card of the same paper, lying on the desk. */
.note { padding: 20px 22px; background: var(--paper); color: #2b2922; box-shadow: var(--lifted); }
.note h2 { margin: 0 0 14px; font-size: 1.0625rem; color: var(--carbon); }
.note p { margin: 14px 0 0; font-size: 0.9375rem; line-height: 1.45; }

/* In a low window the keys go beside the letter, in a column of this width. */
main.sideways { --keys-width: clamp(180px, 100vw - 320px, 320px); }
main.sideways:has(.dock) { padding-right: calc(var(--keys-width) + 12px); }

.notices { max-width: 1080px; margin: 0 auto 8px; }

button.brass { border-color: var(--brass); background: var(--brass); color: #20190a; font-weight: bold; }
button.brass:hover { background: #f3d695; }
button.outlined { border: 1px solid rgb(255 255 255 / 0.35); background: none; color: var(--chalk); }
button.outlined:hover { background: rgb(255 255 255 / 0.08); }
