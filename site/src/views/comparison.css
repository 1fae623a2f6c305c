.comparison { width: 42rem; }
h2 { outline: none; overflow-wrap: anywhere; }

.comparison :global(table) { width: 100%; min-width: 0; table-layout: fixed; }
.comparison :global(th) { white-space: normal; overflow-wrap: anywhere; }
.comparison :global(th:first-child) { width: 24%; }
.comparison :global(tr:has(mark)) { --row-background: #fdeeb8; }

.row-name, mark { display: block; }
mark { background: none; color: inherit; font-size: 0.75rem; line-height: 1.15; }

.entry { display: flex; flex-wrap: wrap; align-items: center; justify-content: space-between; gap: 0.1rem 0.5rem; }
.weather, .made-umbrella { display: flex; align-items: center; gap: 0.3rem; }
.made-umbrella { color: var(--umbrella); }
.so-far { color: var(--faded-ink); }
.lost { width: 100%; color: var(--bad); font-weight: 700; }

@media (width < 40rem) {
  .comparison { padding-inline: 0.6rem; }
  .comparison :global(:is(th, td)) { padding-inline: 0.3rem; font-size: 0.8rem; }
  .so-far { width: 100%; }
}
