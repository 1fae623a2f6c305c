svg { display: block; width: 100%; height: auto; }
.paper { fill: var(--paper); }
.backdrop { fill: var(--backdrop); }
text { font-family: var(--font-heading); font-weight: 700; fill: var(--ink); }
.water { font-size: 20px; }
.name { font-size: 16px; text-anchor: middle; }
.features { fill: none; stroke: var(--ink); stroke-width: 2; stroke-linecap: round; }

.sunny { --backdrop: #fdeeb8; }
.scorching { --backdrop: #f2915a; }
.rainy { --backdrop: #b5d0e4; }
.stormy { --backdrop: var(--storm); }
.sun { fill: var(--sun); }
.scorching .sun { fill: #ffe9a0; }
.cloud { fill: white; }
.drop { fill: var(--rain); }
.stormy .cloud, .stormy .drop { fill: #c3c6e6; }
.stormy .water { fill: white; }

.back { --backdrop: var(--umbrella); }
.stitching { fill: none; stroke: var(--paper); stroke-dasharray: 3 3; opacity: 0.7; }
.handle { fill: none; stroke: var(--paper); stroke-width: 4; stroke-linecap: round; }
