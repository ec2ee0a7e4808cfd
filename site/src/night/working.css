.working { display: grid; grid-template-columns: 1fr; gap: 0.75rem; margin: 0; }
.working dt { color: var(--foreground); font-weight: 600; }
.working dd { margin: 0; color: var(--muted-foreground); font-size: 0.92rem; }
