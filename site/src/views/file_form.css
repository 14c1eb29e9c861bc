.preview {
  display: grid;
  gap: 0.6rem;
  padding: 0.75rem;
  border-radius: var(--radius);
  background: var(--paper);
}

.preview p { margin: 0; font-size: 0.86rem; color: var(--padded-text); }

.gauges {
  display: grid;
  grid-template-columns: repeat(auto-fit, minmax(4.5rem, 1fr));
  gap: 0.5rem;
}

.gauges > div { display: grid; gap: 0.2rem; }
.gauges small { font-size: 0.72rem; font-weight: 600; color: var(--muted-foreground); }

.choice { position: relative; }
.choice .link { position: absolute; top: 0.1rem; right: 0; font-size: 0.8rem; }
