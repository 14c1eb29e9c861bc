.forecast {
  display: grid;
  grid-template-columns: minmax(0, 1fr);
  gap: 1rem;
  overflow-wrap: anywhere;
}

header { display: flex; flex-wrap: wrap; align-items: center; gap: 0.5rem; }
h3 { margin: 0 auto 0 0; font-size: 1.4rem; outline: none; }
h4 { margin: 0 0 0.4rem; font: 700 1.1rem var(--font-heading); }
p { margin: 0; font-size: 0.88rem; }
ul { margin: 0; padding: 0; list-style: none; }
small, .hint { font: 0.82rem/1.5 var(--font-sans); color: var(--muted-foreground); }
h4 + .hint { margin-bottom: 0.5rem; }

.lists {
  display: grid;
  grid-template-columns: minmax(0, 1fr) minmax(0, 2fr);
  gap: 1.5rem 2rem;
  align-items: start;
  --gap: 1.5rem;
}

[data-list="rescue"] {
  padding: 0.9rem 1rem 0.4rem;
  border: 1px solid var(--held);
  border-radius: var(--radius);
  background: var(--paper);
}

[data-list="lost"] h4 { color: var(--lost-text); }

.line { margin: 0; padding-block: 0.55rem; border-top: 1px solid var(--border); }
.title { display: flex; flex-wrap: wrap; align-items: baseline; gap: 0 0.6rem; }
.title button { font-weight: 600; }

.false-master { display: flex; gap: 0.4rem; color: var(--padded-text); }
.false-master :global(svg) { flex: none; margin-top: 0.15em; }

.nothing {
  padding: 2rem;
  border: 1px dashed var(--rail);
  border-radius: var(--radius);
  text-align: center;
  color: var(--muted-foreground);
}

@media (width < 60rem) {
  .lists { grid-template-columns: minmax(0, 1fr); }
}
