.picker { position: relative; cursor: crosshair; touch-action: pan-y; }

.draft {
  position: absolute;
  inset-block: 0;
  border-radius: 2px;
  outline: 2px dashed var(--moon);
  background: #10122eb3;
  pointer-events: none;
}

.draft span {
  position: absolute;
  top: calc(100% + 6px);
  left: 50%;
  z-index: 1;
  padding: 0.1rem 0.45rem;
  border-radius: 6px;
  translate: -50%;
  background: var(--moon);
  color: #14163a;
  font-size: 0.8rem;
  font-weight: 600;
  white-space: nowrap;
}
