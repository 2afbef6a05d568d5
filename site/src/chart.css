.chart { margin: 0; background: var(--paper); }
svg { width: 100%; }
text { font: 11.5px var(--typed); fill: #5f5949; }

.swatch { stroke: #cfc7b0; stroke-width: 0.5; }
.rule { stroke: #d8d0ba; }
.right { fill: var(--carbon); stroke: var(--paper); stroke-width: 0.6; }
.missed { fill: var(--paper); stroke: var(--carbon); }

#band { fill: var(--red-pencil); opacity: 0.13; }
#curve { fill: none; stroke: var(--red-pencil); stroke-width: 2; stroke-linejoin: round; }
.pin circle, .pin text { fill: var(--red-pencil); font-weight: bold; font-size: 13px; }

figcaption {
  display: flex;
  flex-wrap: wrap;
  justify-content: center;
  gap: 4px 18px;
  font: 0.75rem var(--typed);
  color: #5f5949;
}

figcaption span::before {
  content: "";
  display: inline-block;
  width: 8px;
  height: 8px;
  margin-right: 6px;
  border-radius: 50%;
}

.legend-right::before { background: var(--carbon); }
.legend-missed::before { border: 1px solid var(--carbon); }
figcaption .legend-band::before { width: 18px; border-radius: 0; background: #eccfc2; }
