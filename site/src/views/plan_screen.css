.lists {
  display: grid;
  grid-template-columns: minmax(0, 3fr) minmax(0, 2fr);
  gap: 2rem;
  align-items: start;
}

.stack { --gap: 1.75rem; }
section { display: grid; gap: 0.6rem; }
h3 { margin: 0; font-size: 1.15rem; }
h4 { margin: 0; font: 700 1.1rem var(--font-heading); overflow-wrap: anywhere; }
h4 :global(button) { font: inherit; color: var(--foreground); text-decoration-color: var(--rail); }
p { margin: 0; }
ol, ul { display: grid; gap: 0.75rem; margin: 0; padding: 0; list-style: none; outline: none; }
li { margin: 0; }

.heading {
  display: flex;
  flex-wrap: wrap;
  align-items: start;
  justify-content: space-between;
  gap: 0.4rem 1rem;
}

.destination :global(label) { grid-template-columns: minmax(0, 18rem); }
.cause { font-size: 0.82rem; color: var(--muted-foreground); }
.outcome { font-size: 0.88rem; }
.outcome strong { color: var(--padded-text); }

.false-master {
  display: flex;
  gap: 0.55rem;
  padding: 0.6rem 0.75rem;
  border-radius: var(--radius);
  font-size: 0.86rem;
  color: var(--padded-text);
  background: var(--padded-pale);
}
.false-master :global(svg) { flex: none; margin-top: 0.15em; }

.nothing {
  padding: 2rem;
  border: 1px dashed var(--rail);
  border-radius: var(--radius);
  text-align: center;
  color: var(--muted-foreground);
}

.body {
  position: relative;
  display: grid;
  gap: 0.6rem;
  padding: 0.9rem 1rem;
  border: 1px solid var(--border);
  border-radius: var(--radius);
  background: var(--paper);
}

.job {
  position: relative;
  display: grid;
  grid-template-columns: 2rem minmax(0, 1fr);
  gap: 0.75rem;
}

.job:not(:last-child)::before {
  content: "";
  position: absolute;
  inset: 2.7rem auto -1.45rem 1rem;
  border-left: 1.5px solid var(--rail);
}

.step-number {
  height: 2rem;
  margin-top: 0.7rem;
  border-radius: 50%;
  font-weight: 700;
  line-height: 2rem;
  text-align: center;
  color: var(--background);
  background: var(--held);
}

.losses .body {
  border-color: var(--lost);
  background: color-mix(in srgb, var(--lost-pale) 35%, transparent);
}

.unique { gap: 0; }

.unique li {
  display: flex;
  align-items: center;
  gap: 0.5rem;
  padding-block: 0.45rem;
  border-top: 1px solid var(--border);
  overflow-wrap: anywhere;
}

.unique li > :global(svg) { flex: none; color: var(--unique); }
.unique small { margin-left: auto; text-align: right; color: var(--muted-foreground); }

@media (width < 60rem) {
  .lists { grid-template-columns: minmax(0, 1fr); }
}
