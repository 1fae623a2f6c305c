.ledger { display: flex; flex-direction: column; }
.sum b { font: 700 1.25rem var(--font-heading); }
.added { color: var(--umbrella); }

.fallen { --drop: var(--rain); }
.showing { --drop: var(--sun); }
.waiting { --drop: transparent; }
.drops { flex: 1; display: flex; flex-wrap: wrap; align-content: center; gap: 0.25rem 0.35rem; margin: 0.5rem 0; }
svg { width: 1.1rem; fill: var(--drop); stroke: var(--rain); transition: fill 0.6s; }

ul { display: flex; flex-wrap: wrap; gap: 0 1rem; margin: 0; padding: 0; list-style: none; font-size: 0.85rem; }
li::before {
  content: "";
  display: inline-block;
  width: 0.7em;
  height: 0.7em;
  margin-right: 0.35em;
  border: 1.5px solid var(--rain);
  border-radius: 50%;
  background: var(--drop);
  forced-color-adjust: none; /* It has to match the drops, which high-contrast mode leaves alone. */
}
