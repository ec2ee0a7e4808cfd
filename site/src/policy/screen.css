form { max-width: none; }

.eyebrow {
  margin: 0 0 -1rem;
  color: var(--muted-foreground);
  font-size: 0.75rem;
  letter-spacing: 0.08em;
  text-transform: uppercase;
}

.field { display: grid; grid-template-columns: 1fr 5.5rem; align-items: center; gap: 0 0.75rem; }
.field input { width: 100%; min-width: 0; text-align: end; }
.field small { grid-column: 1 / -1; }

.waiting { min-height: 28rem; }

.scope { align-items: center; padding-top: 0; border-top: 0; }
.scope label { flex: 1 1 20rem; }
.scope input[type=date] { width: auto; }
