h2 { overflow-wrap: anywhere; }
footer { display: flex; flex-wrap: wrap; gap: 0.5rem; }
