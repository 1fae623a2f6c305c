.pole, .handle { fill: none; stroke-linecap: round; }
.pole { stroke: #3c3a48; stroke-width: 4; }
.handle { stroke: #7a4526; stroke-width: 8; }

.canopy { fill: var(--umbrella); scale: 0.04 1.45; transition: scale 0.45s ease-in-out; }
.canopy.open { scale: 1 1; transition: scale 0.65s cubic-bezier(0.3, 1.35, 0.5, 1); }
.pale { fill: #e56a55; }
