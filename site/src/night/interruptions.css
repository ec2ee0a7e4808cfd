.interruptions { margin: 0; padding: 0; list-style: none; outline: none; }
.interruptions:empty { display: none; }

.interruptions li { display: flex; align-items: start; gap: 0.25rem; margin: 0; padding: 0.7rem 0; }
.interruptions li:first-child { padding-top: 0; }
.interruptions li + li { border-top: 1px solid var(--border); }
.interruptions li > div { display: grid; flex: 1; min-width: 0; overflow-wrap: anywhere; }
.interruptions b { font-weight: 600; }
.interruptions small { color: var(--muted-foreground); font-size: 0.87rem; }

.note { font-style: italic; }

.number-mark {
  display: grid;
  flex: none;
  place-items: center;
  width: 1.6rem;
  height: 1.6rem;
  margin-right: 0.6rem;
  border-radius: 50%;
  background: color-mix(in srgb, var(--incident) 20%, transparent);
  font-size: 0.8rem;
  font-weight: 600;
}
