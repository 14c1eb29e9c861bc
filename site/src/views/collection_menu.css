p { margin-block: 0.5rem; color: var(--muted-foreground); }
