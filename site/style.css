@import "stet/look";

@palette { color: #c23b34; gray: warm }

:root {
  --font-heading: "Iowan Old Style", "Palatino Linotype", Palatino, Georgia, "Liberation Serif", serif;
  --panel-radius: 1rem;

  --paper: #fffbf0;
  --linen: #f1e8d4;
  --rule: #dfd3b8;
  --ink: #22334a;
  --faded-ink: #5a6475;
  --umbrella: #c23b34;
  --heart: var(--umbrella);
  --sun: #f7c345;
  --rain: #2f6fa7;
  --storm: #453e7a;
  --good: #2c6e3c;
  --bad: #a8321f;
}

html, body { background: var(--linen); }
h1, h2, h3 { font-family: var(--font-heading); }
:where(h1, h2, h3, p):where(:not(dialog *)) { margin: 0; }
dialog { background: var(--paper); color: var(--ink); --row-background: var(--paper); --card: var(--paper); }
dialog h2 { font-size: 1.5rem; }

.hearts { color: var(--heart); white-space: nowrap; }

.panel { padding: 0.8rem 1rem; border-radius: var(--panel-radius); background: var(--paper); }
.panel > header { display: flex; flex-wrap: wrap; align-items: baseline; gap: 0 0.75rem; margin-bottom: 0.5rem; }
.panel > header h2 { font-size: 1.2rem; }
.panel > header p { color: var(--faded-ink); font-size: 0.8rem; }

@media (prefers-reduced-motion: reduce) {
  * { animation: none !important; transition: none !important; }
}
