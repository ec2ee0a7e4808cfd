form { max-width: none; }

.eyebrow {
  margin: 0 0 -1rem;
  color: var(--muted-foreground);
  font-size: 0.75rem;
  letter-spacing: 0.08em;
  text-transform: uppercase;
}

.field { display: grid; grid-template-columns: 1fr 6rem; align-items: center; gap: 0 0.75rem; }
.field input { width: 100%; min-width: 0; text-align: end; }
.field small { grid-column: 1 / -1; }

/* Four cards go two by two, so that none is left alone on a row. */
.panels.terms { grid-template-columns: repeat(auto-fit, minmax(min(100%, max(18rem, 40%)), 1fr)); }

.week { display: grid; gap: 0.35rem; min-width: 0; padding: 0; border: 0; }
.days { display: grid; grid-template-columns: repeat(7, 1fr); }
.days label { display: flex; flex-direction: column; align-items: center; gap: 0.25rem; padding-block: 0.35rem; }

.waiting { min-height: 28rem; }

.scope { align-items: center; padding-top: 0; border-top: 0; }
.scope label { flex: 1 1 20rem; }
.scope input[type=date] { flex: none; width: auto; }
