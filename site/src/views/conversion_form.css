.field { display: grid; gap: 0.375rem; }
.effects { display: grid; grid-template-columns: minmax(0, 1fr) 9rem; gap: 1rem; padding: 0.8rem; border-radius: var(--radius); background: var(--paper); }
.effects :global(.comparison) { grid-template-columns: 1fr; }
.choices { display: grid; gap: 0.4rem; align-content: space-between; }
.choices label { display: grid; grid-template-columns: 7.2rem minmax(0, 1fr); align-items: center; font-size: 0.88rem; }

@media (width < 36rem) {
  .effects { grid-template-columns: minmax(0, 1fr); }
  .effects :global(.comparison) { grid-template-columns: 1fr 1fr; }
}
