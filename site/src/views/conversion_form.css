.field { display: grid; gap: 0.375rem; }

.effects {
  display: grid;
  grid-template-columns: minmax(0, 1fr) 12rem;
  gap: 1rem;
  padding: 0.8rem;
  border-radius: var(--radius);
  background: var(--paper);
}

.effects :global(.comparison) { grid-template-columns: 1fr; }
.choices { display: grid; gap: 0.45rem; }
.choices label { gap: 0.15rem; font-size: 0.84rem; }

@media (width < 36rem) {
  .effects { grid-template-columns: minmax(0, 1fr); }
  .effects :global(.comparison) { grid-template-columns: 1fr 1fr; }
}
