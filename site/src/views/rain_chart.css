.rain-chart { min-height: 13rem; }
.fell { color: var(--rain); }
.refused { color: var(--umbrella); }

ol { display: grid; grid-auto-flow: column; grid-auto-columns: minmax(0, 1fr); margin: 1.4rem 0 0; padding: 0; list-style: none; font-size: 0.75rem; text-align: center; }
.column { display: flex; align-items: end; height: 7rem; padding: 0 10%; border-bottom: 1px solid var(--rule); }
.bar { position: relative; flex: 1; border-radius: 0.25rem 0.25rem 0 0; background: currentColor; }
.refused .bar { border: 1.5px dashed; border-bottom: 0; background: #c23b3414; }
.bar b { position: absolute; bottom: 100%; left: 50%; translate: -50%; white-space: nowrap; }
li span { color: var(--faded-ink); white-space: nowrap; }

@media (width < 40rem) {
  ol { font-size: 0.6rem; }
  li:not(:nth-child(7n + 1)) span { visibility: hidden; }
}

/* High-contrast mode removes backgrounds and the words' colors, so the key shows the bars' shapes. */
@media (forced-colors: active) {
  .fell .bar, b.fell::before { background: CanvasText; }
  header b::before { content: ""; display: inline-block; width: 0.7em; height: 0.9em; margin-right: 0.25em; }
  b.refused::before { border: 1.5px dashed; }
}
