.verdict, .tag { display: inline-flex; align-items: center; gap: 0.3em; white-space: nowrap; }
.verdict :global(svg), .tag :global(svg) { width: 1.05em; height: 1.05em; }

.verdict {
  padding: 0.15rem 0.5rem;
  border-radius: 1rem;
  font-size: 0.76rem;
  color: var(--muted-foreground);
}

.verdict[data-status="irreplaceable"], .verdict[data-status="still_needed"] {
  color: var(--unique);
  font-weight: 600;
}

.verdict[data-status="to_remake"] {
  color: var(--padded-text);
  background: var(--padded-pale);
  font-weight: 600;
}

.verdict[data-status="beyond_reach"] {
  color: var(--background);
  background: var(--lost-text);
  font-weight: 600;
}

.tag {
  padding: 0 0.35rem;
  border-radius: 3px;
  font: 600 0.68rem/1.6 var(--font-sans);
  color: var(--primary-text);
  background: color-mix(in srgb, currentColor 11%, transparent);
}
.tag.caution { color: var(--padded-text); background: var(--padded-pale); }
.tag.alarm { color: var(--lost-text); }
.tag.handmade { color: var(--unique); }

.tag.inherited { min-height: 1.1rem; }

.format { font: 600 0.7rem var(--font-code); letter-spacing: 0.02em; white-space: nowrap; }

.kept-in {
  display: inline-flex;
  align-items: center;
  gap: 0.2em;
  max-width: 100%;
  color: var(--muted-foreground);
}
.kept-in :global(svg) { flex: none; width: 1em; height: 1em; }
.kept-in span { white-space: nowrap; overflow: hidden; text-overflow: ellipsis; }
.kept-in.unknown { font-style: italic; }
