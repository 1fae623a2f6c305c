.features { fill: none; stroke: #2a1c16; stroke-width: 1.1; stroke-linecap: round; }
.roses { fill: none; stroke: #fbc0d4; stroke-width: 7; stroke-linecap: round; stroke-dasharray: 0 10.8; }

.heart { fill: #e8384a; stroke: white; stroke-width: 2; animation: float-up 0.8s ease-out backwards; }
@keyframes float-up { from { opacity: 0; translate: 0 40px; } }

.is-happy .villager { animation: hop 0.3s ease-out 12 alternate; }
@keyframes hop { to { translate: 0 -6px; } }

.ducks { transition: translate 3s ease-in-out; }
.is-happy .ducks { translate: 95px; }

.mouth, .laundry { transform-box: fill-box; transform-origin: top; }
.laundry { transition: scale 1s; }
.is-spoiled .mouth { scale: 1 -1; translate: 0 1px; }
.is-spoiled .laundry { scale: 0.92 1.3; }
.is-spoiled { filter: saturate(0.35); }
