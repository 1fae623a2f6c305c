.soil { fill: #6b4a34; transition: fill 0.8s; }
.board { fill: #a9784a; }
.basket { fill: #dcae66; stroke: #9a6c32; stroke-width: 1.5; stroke-linejoin: round; }
.leaf { fill: #37803f; }
.stem { fill: none; stroke: #37803f; stroke-width: 2; stroke-linecap: round; }
.plant { transition: scale 0.8s, transform 0.8s, opacity 0.5s; }

.is-picked .plant { opacity: 0; }
.is-parched .soil { fill: #d5b581; }
.is-parched .plant { filter: sepia(1) brightness(0.75); transform: skewX(-32deg) scaleY(0.6); }
.is-drowned .soil { fill: #5c9bd0; }
.is-drowned .plant { filter: grayscale(0.85) brightness(0.7); transform: skewX(32deg) scaleY(0.5); }
