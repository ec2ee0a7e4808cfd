.verdict {
  display: flex;
  flex-wrap: wrap;
  align-items: end;
  justify-content: space-between;
  gap: 1.5rem 3rem;
}

h2 { margin: 0; font: 400 1.15rem/1.2 var(--font-heading); }

h2 strong {
  display: block;
  color: var(--moon);
  font-size: clamp(3rem, 8vw, 4.5rem);
  font-weight: 400;
  line-height: 1.05;
  letter-spacing: -0.02em;
}

.start p { margin: 0.25rem 0 0; color: var(--muted-foreground); }

.figures { display: flex; gap: clamp(1rem, 3vw, 2.5rem); margin: 0; }
.figures div { display: grid; align-content: space-between; }
.figures dt { color: var(--muted-foreground); font-size: 0.85rem; font-weight: 400; }
.figures dd { margin: 0; font: 400 clamp(1.35rem, 3vw, 1.9rem)/1.3 var(--font-heading); white-space: nowrap; }

@media (width < 480px) { .figures { display: grid; grid-template-columns: repeat(3, 1fr); gap: 0.5rem; width: 100%; } }
