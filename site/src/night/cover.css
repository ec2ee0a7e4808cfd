.cover { display: flex; align-items: center; gap: 0.6rem; min-width: 0; }
.cover p { display: grid; margin: 0 0.4rem 0 0; line-height: 1.25; overflow-wrap: anywhere; }
.cover b { font-weight: 600; }
.cover small { color: var(--muted-foreground); }
