.page { max-width: 80rem; margin: 0 auto; padding: 0 1.25rem 2rem; background: none; color: var(--ink); }

.masthead { display: flex; flex-wrap: wrap; align-items: center; gap: 0.25rem 1.5rem; padding: 0.7rem 0; }
h1 { display: flex; align-items: center; gap: 0.4rem; font-size: 1.7rem; }
h1 :global(svg) { color: var(--umbrella); rotate: -12deg; }
.score { display: flex; align-items: baseline; gap: 1.1rem; margin: 0; padding: 0; list-style: none; color: var(--faded-ink); }
.score b { color: var(--umbrella); font: 700 1.4rem var(--font-heading); }
.score b::before { content: "♥ " / ""; }

main {
  display: grid;
  grid-template:
    "scene table" 1fr
    "gauges table"
    "forecast ledger"
    "calendar packets" / minmax(0, 1fr) 25rem;
  gap: 0.9rem;
}
main > div { display: grid; grid-template-columns: minmax(0, 1fr); }
.scene-area { grid-area: scene; }
.table-area { grid-area: table; }
.gauge-area { grid-area: gauges; }
.forecast-area { grid-area: forecast; }
.ledger-area { grid-area: ledger; }
.calendar-area { grid-area: calendar; }
.packet-area { grid-area: packets; }
