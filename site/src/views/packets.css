.packets { display: flex; flex-direction: column; }
ol { flex: 1; display: grid; align-content: space-evenly; gap: 0.6rem; margin: 0 0 0.7rem; padding: 0; list-style: none; }
h3 { font-size: 1rem; }
li p { display: grid; grid-auto-flow: column; grid-auto-columns: 1fr; gap: 0.3rem; margin-top: 0.2rem; }
footer { color: var(--faded-ink); font-size: 0.8rem; }
