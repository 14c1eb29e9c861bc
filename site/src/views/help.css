.help { width: min(38rem, calc(100vw - 1.5rem)); max-width: none; }
header { display: flex; align-items: center; justify-content: space-between; }
h2 { margin: 0; font-size: 1.4rem; }
p { margin-block: 0.8rem; }

.rules {
  display: block;
  margin-block: 1rem;
  padding: 0.2rem 1rem 0.9rem;
  border-radius: var(--radius);
  background: var(--paper);
}

dt { margin-top: 0.7rem; font: 700 1.02rem var(--font-heading); color: var(--foreground); }
dd { margin: 0.1rem 0 0; font-size: 0.9rem; }
