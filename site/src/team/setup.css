.sample {
  display: flex;
  flex-wrap: wrap;
  align-items: center;
  justify-content: space-between;
  gap: 0.5rem 1rem;
  padding: 0.5rem 0.5rem 0.5rem 1rem;
  border-radius: var(--radius);
  background: light-dark(#fff3d6, #372f1b);
}

.sample p { flex: 1 1 18rem; max-width: none; margin: 0; }
.sample button { background: var(--foreground); color: var(--background); }
