.inspector {
  display: grid;
  grid-template-columns: minmax(0, 1fr);
  gap: 1rem;
  align-content: start;
  height: 100%;
  padding: 1rem 1.2rem 2rem;
  overflow-y: auto;
  background: var(--paper);
}

header, section { display: grid; gap: 0.45rem; }
h2 { margin: 0; font-size: 1.5rem; line-height: 1.15; overflow-wrap: anywhere; }

h3 {
  display: flex;
  align-items: center;
  justify-content: space-between;
  gap: 0.5rem;
  margin: 0;
  font-size: 1.02rem;
}

h3 :global(.verdict) { font-family: var(--font-sans); letter-spacing: 0; }

.provenance {
  margin: 0;
  font-size: 0.85rem;
  color: var(--muted-foreground);
  overflow-wrap: anywhere;
}

.whereabouts { display: flex; min-width: 0; margin: 0; font-size: 0.85rem; }
.name { display: flex; align-items: start; gap: 0.1rem; }
.name h2 { flex: 1; }
.controls { justify-content: space-between; }
.tags { --gap: 0.35rem; }
.tags:empty { display: none; }

.caution {
  display: flex;
  gap: 0.55rem;
  margin: 0;
  padding: 0.6rem 0.75rem;
  border-radius: var(--radius);
  font-size: 0.86rem;
  color: var(--padded-text);
  background: var(--padded-pale);
}
.caution :global(svg) { flex: none; margin-top: 0.15em; }

.outlook {
  padding: 0.75rem;
  border: 1px solid var(--border);
  border-radius: var(--radius);
  background: var(--background);
}
