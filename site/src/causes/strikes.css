.strikes {
  display: grid;
  grid-template-columns: fit-content(25%) 1fr;
  align-items: center;
  gap: 0.5rem 1rem;
  margin: 0;
}

b { overflow: hidden; font-weight: 500; text-overflow: ellipsis; white-space: nowrap; }

.lane { position: relative; height: 30px; border-radius: 6px; background: #ffffff0d; }

.lane i {
  position: absolute;
  inset-block: 4px;
  min-width: 3px;
  border-radius: 3px;
  background: #ff8a5c59;
  mix-blend-mode: screen;
}

.hours { grid-column: -2; margin-top: -0.5rem; }

figcaption { grid-column: 1 / -1; margin-top: 0; }

@media (width < 640px) { .strikes { grid-template-columns: 1fr; } }
