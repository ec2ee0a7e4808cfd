.share { display: inline-grid; grid-template-columns: 5rem 3.6rem; align-items: center; gap: 0.25rem; }
.track { height: 8px; border-radius: 4px; background: var(--muted); }
.track i { display: block; height: 100%; border-radius: 4px; background: var(--incident); }
