.ledger { display: grid; margin: 0; font-size: 0.88rem; }
.ledger > div {
  display: grid;
  grid-template-columns: 7rem minmax(0, 1fr);
  gap: 0.5rem;
  padding-block: 0.45rem;
  border-top: 1px solid var(--border);
}

dt {
  display: grid;
  gap: 0.2rem;
  align-content: start;
  font-size: 0.78rem;
  color: var(--muted-foreground);
}

dd { display: grid; align-content: start; margin: 0; line-height: 1.35; overflow-wrap: anywhere; }
dd small { color: var(--muted-foreground); }
.holds { font-weight: 500; }
