.month { display: grid; grid-template-columns: repeat(7, minmax(0, 1fr)); gap: clamp(3px, 0.7vw, 8px); }

.weekday { padding-inline: 0.6rem; color: var(--muted-foreground); font-size: 0.85rem; }

.cell {
  display: grid;
  grid-template: "day rest" auto "person person" 1fr "strip strip" 8px / 1fr auto;
  gap: 0.15rem;
  min-height: 5.6rem;
  padding: 0.5rem 0.6rem 0.6rem;
  border: 1px dashed var(--border);
  border-radius: var(--radius);
  color: var(--muted-foreground);
  text-decoration: none;
}

.cell[data-grade] { border: 1px solid transparent; background: color-mix(in srgb, var(--rest) 13%, transparent); color: var(--foreground); }
.cell[data-grade=disturbed] { background: color-mix(in srgb, var(--settling) 22%, transparent); }
.cell[data-grade=bad] { background: color-mix(in srgb, var(--incident) 24%, transparent); }
.cell:hover { border: 1px solid var(--primary); }
.cell[aria-current] { box-shadow: 0 0 0 2px var(--primary); }

.day { display: flex; grid-area: day; align-items: center; gap: 0.3rem; font-size: 0.85rem; }
.cell small { grid-area: rest; font-size: 0.8rem; }
.cell b { grid-area: person; overflow: hidden; font-weight: 600; text-overflow: ellipsis; white-space: nowrap; }

.strip { display: flex; grid-area: strip; overflow: hidden; border-radius: 4px; }

.legend { max-width: none; }

@media (width < 760px) {
  .weekday { padding-inline: 0.25rem; font-size: 0.75rem; }
  .cell { min-height: 4.2rem; padding: 0.25rem; border-radius: 6px; }
  .cell b { font-size: 0.7rem; }
  .cell small { display: none; }
}
