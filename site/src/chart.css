.chart { margin: 0; background: var(--paper); }
svg { width: 100%; }
text { font: 11.5px var(--typed); fill: #5f5949; }

.swatch { stroke: #cfc7b0; stroke-width: 0.5; }
.rule { stroke: #d8d0ba; }
.right { fill: var(--carbon); stroke: var(--paper); stroke-width: 0.6; }
.missed { fill: var(--paper); stroke: var(--carbon); }

#band { fill: var(--red-pencil); opacity: 0.13; }
#curve { fill: none; stroke: var(--red-pencil); stroke-width: 2; stroke-linejoin: round; }
.pin circle, .pin text { fill: var(--red-pencil); font-weight: bold; font-size: 13px; }
.rival polygon { fill: var(--green-pencil); opacity: 0.15; }
.rival polyline { fill: none; stroke: var(--green-pencil); stroke-width: 2; stroke-dasharray: 6 4; }
.rival line { stroke: var(--green-pencil); stroke-width: 5; opacity: 0.35; }
.rival rect { fill: var(--paper); stroke: var(--green-pencil); stroke-width: 1.5; }

figcaption {
  display: flex;
  flex-wrap: wrap;
  justify-content: center;
  gap: 4px 18px;
  font: 0.75rem var(--typed);
  color: #5f5949;
}

figcaption span::before {
  content: "";
  display: inline-block;
  width: 8px;
  height: 8px;
  margin-right: 6px;
  border-radius: 50%;
}

.legend-right::before { background: var(--carbon); }
.legend-missed::before { border: 1px solid var(--carbon); }
figcaption .legend-band::before { width: 18px; border-radius: 0; background: #eccfc2; }

/* With two curves, each has a row of the legend. */
.chart figcaption p { display: flex; flex: 100%; flex-wrap: wrap; justify-content: center; gap: inherit; margin: 0; font: inherit; }
.legend-curve { overflow-wrap: anywhere; }
figcaption .legend-curve::before { width: 22px; height: 4px; border-top: 2px solid var(--red-pencil); border-radius: 0; }
.rival .legend-curve::before { border-top: 2px dashed var(--green-pencil); }
.rival .legend-band::before { background: #c3d6bf; }
