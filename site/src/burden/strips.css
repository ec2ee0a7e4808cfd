.strips {
  display: grid;
  grid-template-columns: fit-content(25%) 1fr;
  align-items: end;
  gap: 0.4rem 1rem;
  margin: 0;
}

b { overflow: hidden; font-weight: 500; text-overflow: ellipsis; white-space: nowrap; }

.strip { position: relative; height: 44px; border-bottom: 1px solid #ffffff26; }
.strip a { position: absolute; inset-block: 0; display: flex; align-items: end; }
.strip a:hover { background: #ffffff1f; }
.strip i { width: 80%; min-width: 1px; max-width: 2rem; border-radius: 2px 2px 0 0; }

.months { position: relative; grid-column: 2; height: 1.4rem; }

.months span {
  position: absolute;
  padding-left: 4px;
  border-left: 1px solid #ffffff59;
  color: var(--muted-foreground);
  font-size: 0.78rem;
  white-space: nowrap;
}

@media (width < 640px) { .months span:nth-child(even) { display: none; } }

figcaption { grid-column: 1 / -1; }
