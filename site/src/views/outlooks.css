.forecast { display: grid; grid-template-rows: auto 1fr; min-height: 13rem; }
.accepted { --tone: var(--rain); }
.refused { --tone: var(--umbrella); }
b { color: var(--tone); }

ol { display: grid; grid-template-columns: repeat(auto-fit, minmax(18%, 1fr)); margin: 0 -0.7rem; padding: 0; list-style: none; }
li { display: grid; grid-template-rows: 2.4rem; grid-auto-rows: 1fr; gap: 0.1rem; padding: 0 0.7rem; }
li + li { border-left: 1px solid var(--rule); }

.heading { display: flex; flex-wrap: wrap; align-content: start; align-items: baseline; gap: 0 0.4rem; line-height: 1.2; }
h3 { font-size: 1rem; line-height: 1.2; }
.heading p { display: flex; align-items: center; gap: 0.25rem; width: 100%; font-size: 0.8rem; }

.chance { display: flex; flex-wrap: wrap; align-content: start; align-items: center; justify-content: space-between; font-size: 0.78rem; line-height: 1.25; }
.percent { display: flex; align-items: center; gap: 0.25rem; font-size: 1.7rem; }
.amount { color: var(--faded-ink); }
.bar { display: grid; width: 100%; height: 0.45rem; overflow: hidden; border-radius: 1rem; background: var(--linen); }
.bar span { grid-area: 1 / 1; transition: width 0.4s; }
.rain { background: var(--tone); opacity: 0.65; }
.storm { z-index: 1; background: var(--storm); }
.storm-risk { color: var(--storm); font-weight: 700; }

.comparing .percent { font-size: 1.05rem; }

@media (width >= 40rem) {
  .forecast:not(.comparing) .chance { gap: 0.3rem; font-size: 0.85rem; }
  .forecast:not(.comparing) .percent { width: 100%; }
}

@media (width < 40rem) {
  ol { grid-template-columns: 1fr; margin: 0; }
  li { grid-template: auto / 5.6rem; grid-auto-flow: column; grid-auto-columns: 1fr; gap: 0.6rem; padding: 0.4rem 0; }
  li + li { border-top: 1px solid var(--rule); border-left: 0; }
  .percent, .comparing .percent { font-size: 0.9rem; }
  .chance { font-size: 0.72rem; }
}

/* High-contrast mode removes any background that isn't one of its own colors. */
@media (forced-colors: active) {
  .bar { border: 1px solid; }
  .rain { background: CanvasText; opacity: 1; }
  .storm { background: Highlight; }
}
