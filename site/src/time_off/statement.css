.sky.totals { grid-template-columns: repeat(auto-fit, minmax(max(5.5rem, 18%), 1fr)); gap: 1.25rem 0.75rem; }
.totals dt { color: var(--muted-foreground); font-size: 0.85rem; font-weight: 400; }
.totals dd { margin: 0; font: 400 clamp(1.2rem, 2.6vw, 1.9rem)/1.3 var(--font-heading); }
.totals dd:has(b) { color: var(--moon); }
.totals > :last-child { grid-column: 1 / -1; }
.totals > :last-child dd { font-size: 1.2rem; }

.record-buttons { display: inline-flex; gap: 0.25rem; }
.record-buttons button { margin-inline: 0; }
.what { overflow-wrap: anywhere; }
