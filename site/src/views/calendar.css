ol { display: grid; grid-template-columns: repeat(7, minmax(0, 1fr)); gap: 0.25rem; margin: 0; padding: 0; list-style: none; }
li { min-height: 4.6rem; padding: 0.3rem 0.35rem; border: 1px solid var(--rule); border-radius: 0.5rem; }
li.past { border-color: transparent; background: #f5eedd; }
li[aria-current="date"] { outline: 2px solid var(--umbrella); outline-offset: -1px; }

.date { display: flex; flex-wrap: wrap; align-items: center; gap: 0.1rem; min-height: 1.3rem; font-size: 0.75rem; }
h3 { margin-right: auto; font-size: 0.85rem; }
.sheltered { display: flex; color: var(--umbrella); }

.entry { display: flex; flex-wrap: wrap; align-items: center; gap: 0 0.15rem; margin-top: 0.2rem; font-size: 0.73rem; line-height: 1.15; }
.crop { text-transform: capitalize; }
.is-upcoming { --heart: #b9837e; }
.is-happy { color: var(--good); }
.is-spoiled { color: var(--bad); --heart: #b5ae9d; }
.is-spoiled .name { text-decoration: line-through; }

.last-night { display: flex; align-items: center; gap: 0.5rem; margin-top: 0.3rem; padding: 0.45rem 0.6rem; border-radius: 0.5rem; background: var(--storm); color: white; font-size: 0.85rem; }

@media (width < 40rem) {
  ol { grid-template-columns: repeat(3, minmax(0, 1fr)); }
  li { min-height: 3.3rem; }
}
