.requirements {
  display: grid;
  grid-template-columns: repeat(2, minmax(0, 1fr));
  gap: 0.5rem 0.75rem;
}

.requirements label {
  gap: 0.15rem;
  font-size: 0.78rem;
  font-weight: 400;
  color: var(--muted-foreground);
}

.requirements select { width: 100%; min-width: 0; font-size: 0.86rem; }

.waiver { margin: -0.3rem 0 0; font-size: 0.78rem; color: var(--muted-foreground); }
