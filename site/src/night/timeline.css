.timeline { margin: 0; user-select: none; }

.markers, .bands, .axis { position: relative; }

.markers { margin-bottom: 6px; }

.markers span {
  position: absolute;
  height: 22px;
  border-bottom: 3px solid var(--incident);
  font-size: 0.8rem;
  font-weight: 600;
  line-height: 18px;
  white-space: nowrap;
}

.bands {
  height: 84px;
  margin: 0;
  padding: 0;
  border-radius: 8px;
  background: #ffffff0d;
  list-style: none;
}

.bands li {
  position: absolute;
  inset-block: 0;
  display: grid;
  place-items: center;
  margin: 0;
  container-type: inline-size;
}

.bands li:focus-visible { z-index: 1; outline: 2px solid var(--moon); }
.bands li span { display: grid; text-align: center; white-space: nowrap; }
.bands li b { font: 400 1.2rem/1.3 var(--font-heading); }
.bands .longest { background: linear-gradient(#c3c9ff, #9aa5fa); color: #14163a; }

@container (width < 76px) { .bands li small { display: none; } .bands li b { font-size: 0.85rem; } }
@container (width < 48px) { .bands li span { display: none; } }

.axis { height: 1.9rem; }

.axis span {
  position: absolute;
  padding-top: 9px;
  translate: -50%;
  background: linear-gradient(#ffffff59 0 0) top / 1px 6px no-repeat;
  color: var(--muted-foreground);
  font-size: 0.78rem;
  font-variant-numeric: tabular-nums;
}

@media (width < 640px) { .axis span:nth-child(even) { color: transparent; } }
