.unplaced { margin: 0; font-size: 0.88rem; color: var(--muted-foreground); }
