label { display: inline-flex; align-items: center; gap: 10px; min-height: 44px; font: 0.875rem var(--typed); color: var(--chalk); }
