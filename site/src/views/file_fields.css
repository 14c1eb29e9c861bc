/* Each row has room for its note, so that ticking one doesn't move the others. */
.hand-work > div { min-height: 2.1rem; }
.hand-work > div > * { align-self: center; }
