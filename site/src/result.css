.outcome { max-width: 1080px; margin: 12px auto 20px; overflow-wrap: anywhere; }
h2 { margin: 0 0 10px; font-size: clamp(1.375rem, 4vw, 2.25rem); color: var(--brass); outline: none; }
p { max-width: 60rem; margin: 4px 0; font-size: 1.0625rem; }
.actions { margin-top: 18px; }
.name { font: 0.875rem var(--typed); white-space: normal; }
input { width: 13rem; border-color: rgb(255 255 255 / 0.35); background: rgb(0 0 0 / 0.2); color: var(--chalk); }
input::placeholder { color: var(--dim-chalk); }

@media (max-width: 800px) {
  .keepsake { display: contents; }
  .actions > *, .keepsake > * { flex: 1 1 auto; margin-inline-start: 0; }
}
