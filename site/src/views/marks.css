.card-chip { display: inline-flex; align-items: center; justify-content: center; min-width: 2.3em; height: 1.7em; padding: 0 0.2em; border-radius: 0.35em; color: var(--ink); font-weight: 700; }
.sunny { background: #fbe08c; }
.scorching { background: #f5a877; }
.rainy { background: #b5d0e4; }
.stormy { background: var(--storm); color: white; }
