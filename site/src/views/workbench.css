.inspector-sheet {
  width: min(28rem, 100vw);
  max-width: none;
  padding: 0;
  background: var(--paper);
}

.inspector-sheet :global(.inspector) { height: auto; margin: 0; overflow: visible; }
.back { margin: 0.6rem 0.6rem 0; align-self: start; justify-self: start; }
