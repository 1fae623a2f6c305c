.ending {
  display: grid;
  align-content: space-between;
  gap: 0.8rem;
  padding: 1rem;
  border-radius: var(--panel-radius);
  outline: none;
  background: radial-gradient(circle at 50% 60%, var(--storm), var(--ink) 90%);
  color: var(--paper);
}

header { display: grid; gap: 0.3rem; text-align: center; }
.last-rain { font-size: 0.8rem; opacity: 0.85; }
h2 { font-size: 1.65rem; }
.total b { color: var(--sun); font: 700 3.4rem/1 var(--font-heading); }
.result { font: 700 1.15rem var(--font-heading); overflow-wrap: anywhere; }

dl { display: grid; grid-template-columns: repeat(4, 1fr); gap: 0; margin: 0; padding: 0.6rem 0.3rem; border-radius: 0.7rem; background: var(--paper); text-align: center; }
dl div { display: flex; flex-direction: column-reverse; justify-content: start; color: var(--good); }
dl .bad { color: var(--bad); }
dt { color: var(--ink); font-size: 0.72rem; }
dd { margin: 0; font: 700 1.9rem/1.1 var(--font-heading); }

.legend { display: grid; grid-template-columns: 7.2rem 1fr; align-items: center; gap: 1.2rem; padding: 0 0.6rem; }
.keepsake { rotate: -5deg; filter: drop-shadow(0 6px 10px #0007); }
h3 { margin-bottom: 0.3rem; font-size: 1.35rem; line-height: 1.15; }

footer { display: flex; flex-wrap: wrap; gap: 0.5rem; }
footer button { flex: auto; min-height: 2.75rem; }
