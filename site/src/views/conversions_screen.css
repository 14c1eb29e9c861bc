.conversion { display: grid; line-height: 1.3; }
.conversion small { font-weight: 400; color: var(--muted-foreground); }

.effect {
  padding: 0.15rem 0.45rem;
  border-radius: 3px;
  font-size: 0.8rem;
  white-space: nowrap;
  color: var(--muted-foreground);
}

.effect.loses {
  color: var(--lost-text);
  background: color-mix(in srgb, var(--lost-pale) 60%, transparent);
}

.effect.adds {
  color: var(--added-text);
  background: color-mix(in srgb, var(--added) 15%, transparent);
}

.effect.pads { color: var(--padded-text); background: var(--padded-pale); }
