.card-table {
  display: flex;
  flex-direction: column;
  gap: 1rem;
  padding: 1rem;
  border-radius: var(--panel-radius);
  background: radial-gradient(circle at 50% 35%, #34506b, var(--ink) 85%);
  color: var(--paper);
}

header { text-align: center; }
h2 { font-size: 1.6rem; }
.occasion { display: flex; gap: 0.4rem; justify-content: center; align-items: center; --heart: #ff9d94; }

.cards {
  display: grid;
  grid-template-columns: repeat(2, minmax(0, 9.5rem));
  justify-content: center;
  gap: 0.6rem 1.5rem;
}
.cards-left { grid-area: 2 / 1; margin-inline: -1rem; font-size: 0.85rem; line-height: 1; text-align: center; }

.deck {
  position: relative;
  display: block;
  padding: 0;
  border-radius: 0.8rem;
  box-shadow: -3px 3px 0 #d9cfb8, -6px 6px 0 #b3a88f, -6px 10px 18px #0006;
  transition: translate 0.15s, opacity 0.3s;
}
.deck:enabled:hover { translate: 0 -4px; }
.deck:disabled { opacity: 0.5; }
.deck:disabled span { opacity: 0; }
.deck span {
  position: absolute;
  inset: auto 8% 9%;
  padding: 0.3rem 0.2rem;
  border-radius: 1rem;
  background: var(--sun);
  color: var(--ink);
  font-weight: 700;
  line-height: 1.15;
  text-align: center;
  white-space: normal;
}
button:focus-visible { outline: 3px solid var(--sun); outline-offset: 3px; }

.face-up { position: relative; aspect-ratio: 120 / 168; border-radius: 0.8rem; background: #ffffff12; perspective: 700px; }
.flip { border-radius: inherit; box-shadow: 0 8px 18px #0006; animation: flip 0.4s ease-out; }
@keyframes flip { from { transform: translateX(-60%) rotateY(-90deg); } }

.stamp {
  position: absolute;
  inset: auto 0 22%;
  background: var(--umbrella);
  font: 700 1.1rem/1.6 var(--font-heading);
  text-align: center;
  rotate: -8deg;
}
.returning { position: absolute; inset: 0; opacity: 0; pointer-events: none; animation: slink 1.3s ease-in-out; }
@keyframes slink {
  20%, 40% { opacity: 1; translate: -20% -6%; scale: 1.1; }
  80% { opacity: 1; }
  to { opacity: 0; translate: -116% 0; scale: 0.95; }
}

.choices { flex: 1; display: grid; grid-template-columns: 1fr 1fr; gap: 0.6rem; outline: none; }
.choice {
  display: flex;
  flex-direction: column;
  align-items: stretch;
  justify-content: start;
  gap: 0;
  padding: 0;
  overflow: hidden;
  border-radius: 0.7rem;
  background: var(--paper);
  color: var(--ink);
  text-align: center;
  white-space: normal;
  transition: translate 0.15s;
}
.choice:hover { translate: 0 -3px; }
.choice strong { padding: 0.6rem 0.3rem; background: var(--rain); color: white; font-size: 1.1rem; }
.choice-umbrella strong { background: var(--umbrella); }
.effects { flex: 1; display: grid; align-content: center; gap: 0.15rem; padding: 0.5rem 0.3rem; font-size: 0.85rem; line-height: 1.25; }

.report {
  flex: 1;
  display: grid;
  align-content: center;
  gap: 0.3rem;
  padding: 0.75rem 1rem;
  border-radius: 0.7rem;
  background: var(--paper);
  color: var(--ink);
  text-align: center;
}
/* It stays on the page while it's empty, so that screen readers announce what's put in it. */
.report:empty { position: absolute; padding: 0; }
.report p { font: italic 1.1rem/1.3 var(--font-heading); }
.news { color: var(--good); font-weight: 700; }
.news.bad { color: var(--bad); }
.against { font-size: 0.8rem; text-align: center; opacity: 0.85; overflow-wrap: anywhere; }

@media (width < 72rem) {
  .card-table { gap: 0.5rem; padding: 0.7rem; }
  h2 { font-size: 1.25rem; }
  .cards { grid-template-columns: repeat(2, minmax(0, 6.6rem)); }
  .deck span { font-size: 0.8rem; }
  .choices, .report:not(:empty) { min-height: 7.5rem; }
  .report p { font-size: 1rem; }
}
