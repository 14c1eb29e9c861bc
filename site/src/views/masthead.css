.masthead {
  display: flex;
  align-items: center;
  gap: 0.5rem 2rem;
  padding: 0.7rem 1rem;
  border-bottom: 1px solid var(--border);
  background: var(--paper);
}
.masthead h1 { margin: 0; font-size: 1.35rem; line-height: 1.15; }
.masthead p { margin: 0; font-size: 0.8rem; color: var(--muted-foreground); }
.tools { display: flex; align-items: center; gap: 0.15rem; margin-left: auto; }

.masthead :global([role="tablist"]) {
  align-self: end;
  margin-bottom: -0.7rem;
  border: 0;
  box-shadow: none;
}

.masthead :global([role="tab"]) { padding-block: 1.1rem; }

.count {
  min-width: 1.25rem;
  padding-inline: 0.3rem;
  border-radius: 1rem;
  font-size: 0.72rem;
  font-weight: 700;
  line-height: 1.25rem;
  text-align: center;
  color: var(--background);
  background: var(--lost-text);
}

@media (width < 64rem) {
  .masthead { flex-wrap: wrap; gap: 0 0.5rem; }
  .masthead :global([role="tablist"]) { order: 1; flex-basis: 100%; }
  .masthead :global([role="tab"]) { padding-block: 0.6rem; }
}

@media (width < 40rem) {
  .masthead hgroup { flex: 1; }
  .masthead h1 { font-size: 1.05rem; }
  .masthead p { display: none; }
  .tools { gap: 0; }
}

@media (width < 26rem) {
  .masthead :global([role="tablist"]) { justify-content: space-between; gap: 0.3rem; }
  .masthead :global([role="tab"]) { font-size: 0.8rem; }
}
