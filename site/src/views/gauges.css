.gauges { display: grid; grid-template-columns: repeat(4, minmax(0, 1fr)); gap: 0.5rem; margin: 0; padding: 0; list-style: none; }
li.panel { display: grid; grid-template-rows: auto 1fr auto; padding: 0.5rem 0.8rem; }
li.wilted { background: #e4d9c2; }
h3 { font-size: 1.05rem; line-height: 1.2; text-transform: capitalize; }
.state { color: var(--faded-ink); font-size: 0.78rem; }
.wilted .state { color: var(--bad); font-weight: 700; }

svg { display: block; width: 100%; max-width: 14rem; overflow: visible; }
.too-dry { fill: #d98a3d; }
.too-wet { fill: var(--storm); }
.safe { fill: #a9d18e; }
.wilted .safe { fill: #c5bda9; }
.mark { stroke: var(--paper); stroke-width: 0.6; }
.limit { font-size: 11.5px; font-weight: 700; }
.dry { fill: #8f4e0e; }
.wet { fill: var(--storm); text-anchor: end; }
.preview { stroke: white; stroke-width: 1.2; }
.if-accept { fill: var(--rain); }
.if-umbrella { fill: var(--umbrella); }
.needle { fill: var(--ink); transition: translate 0.8s ease-in-out; }
.needle text { fill: white; font-size: 12px; font-weight: 700; text-anchor: middle; }
.wilted .needle { fill: var(--bad); }

@media (40rem <= width < 72rem) {
  .limit { font-size: 13.5px; }
}

@media (width < 40rem) {
  .gauges { grid-template-columns: repeat(2, minmax(0, 1fr)); }
}

/* High-contrast mode replaces the panel's color, but not those of the drawing. */
@media (forced-colors: active) {
  .limit { fill: CanvasText; }
  .needle path, .too-wet { stroke: CanvasText; }
}
