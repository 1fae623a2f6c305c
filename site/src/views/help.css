.help { width: 36rem; }
h2 { outline: none; }
h3 { color: var(--umbrella); font-size: 1.15rem; }
.example { display: flex; flex-wrap: wrap; align-items: center; justify-content: center; gap: 0.4rem; padding: 0.6rem; border-radius: 0.6rem; background: var(--linen); }
