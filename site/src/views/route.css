.reasons { display: grid; gap: 0.5rem; font-size: 0.88rem; }
.reasons p { margin: 0; }
.reasons small { margin-bottom: -0.3rem; color: var(--muted-foreground); }
.obstacles { display: grid; gap: 0.2rem; color: var(--lost-text); }
.hope { font-weight: 600; }

.steps {
  display: flex;
  flex-wrap: wrap;
  gap: 0.35rem 0;
  margin: 0;
  padding: 0;
  list-style: none;
  font-size: 0.85rem;
}

.steps li {
  position: relative;
  display: grid;
  margin: 0 1.5rem 0 0;
  padding: 0.3rem 0.6rem;
  border: 1px dashed var(--rail);
  border-radius: var(--radius);
  line-height: 1.35;
  overflow-wrap: anywhere;
  background: var(--background);
}
.steps li.source { border: 1px solid var(--held); }
.steps li:last-child { margin-right: 0; }
.steps li:not(:last-child)::after {
  content: "→" / "";
  position: absolute;
  left: 100%;
  top: calc(50% - 0.7em);
  width: 1.6rem;
  text-align: center;
  color: var(--muted-foreground);
}
.steps :global(.format) { color: var(--muted-foreground); }
