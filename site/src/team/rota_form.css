.adder { display: grid; grid-template-columns: 1fr auto; align-items: end; gap: 0.5rem; }
.person { flex: 1; min-width: 0; overflow-wrap: anywhere; }
.first-turn { white-space: nowrap; }
