header { display: flex; flex-wrap: wrap; align-items: center; gap: 0.25rem 1.5rem; padding: 0.7rem 0; }
h1 { display: flex; align-items: center; gap: 0.4rem; font-size: 1.7rem; }
h1 :global(svg) { color: var(--umbrella); rotate: -12deg; }
.score { display: flex; align-items: baseline; gap: 1.1rem; margin: 0; padding: 0; list-style: none; color: var(--faded-ink); }
.score b { color: var(--umbrella); font: 700 1.4rem var(--font-heading); }
.score b::before { content: "♥ " / ""; }
.tools { display: flex; margin-left: auto; }
.tools button { color: inherit; }

@media (width < 72rem) {
  .tools span { display: none; }
}

@media (width < 52rem) {
  header { gap: 0; padding: 0.3rem 0; }
  h1 { font-size: 1.2rem; }
  .tools button { padding-inline: 0.55rem; }
  .score { order: 1; justify-content: space-between; gap: 0.3rem; width: 100%; font-size: 0.8rem; }
  .score b { font-size: 1.1rem; }
}
