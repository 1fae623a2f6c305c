.page { max-width: 80rem; margin: 0 auto; padding: 0 1.25rem 2rem; background: none; color: var(--ink); }

main {
  display: grid;
  grid-template:
    "scene table" 1fr
    "gauges table"
    "forecast ledger"
    "calendar packets" / minmax(0, 1fr) 25rem;
  gap: 0.9rem;
}
main > div { display: grid; grid-template-columns: minmax(0, 1fr); }
.scene-area { grid-area: scene; }
.table-area { grid-area: table; }
.gauge-area { grid-area: gauges; }
.forecast-area { grid-area: forecast; }
.ledger-area { grid-area: ledger; }
.calendar-area { grid-area: calendar; }
.packet-area { grid-area: packets; }

@media (width < 72rem) {
  main {
    grid-template:
      "scene table" 1fr
      "gauges table"
      "forecast forecast"
      "calendar calendar"
      "packets ledger" / minmax(0, 1fr) 21rem;
  }
}

@media (width < 58rem) {
  .page { padding: 0 0.6rem 1rem; }
  main {
    grid-template: "scene" "table" "gauges" "forecast" "ledger" "calendar" "packets" / minmax(0, 1fr);
    gap: 0.5rem;
  }
}
