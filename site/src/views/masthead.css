.masthead {
  display: flex;
  align-items: center;
  gap: 0.5rem 2rem;
  padding: 0.7rem 1rem;
  border-bottom: 1px solid var(--border);
  background: var(--paper);
}
.masthead h1 { margin: 0; font-size: 1.35rem; line-height: 1.15; }
.masthead p { margin: 0; font-size: 0.8rem; color: var(--muted-foreground); }
.tools { display: flex; align-items: center; gap: 0.15rem; margin-left: auto; }
