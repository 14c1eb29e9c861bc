.gauge {
  display: grid;
  gap: 3px;
  align-content: center;
  font-size: var(--reading-size, 0.72rem);
  line-height: 1.1;
}

.gauge.has-loss .reading { color: var(--lost-text); }
.gauge.is-absent .reading { color: var(--muted-foreground); }
.pips { display: flex; gap: 2px; }

.pip {
  flex: none;
  width: var(--pip-width, 10px);
  height: 11px;
  border-radius: 2px;
  print-color-adjust: exact;
}

.pip[data-pip="held"] { background: var(--held); }
.pip[data-pip="added"] { background: var(--added); border-radius: 6px; }

.pip[data-pip="never_held"] {
  box-shadow: inset 0 0 0 1px color-mix(in srgb, var(--rail) 70%, transparent);
}

.pip[data-pip="lost_here"] {
  background: repeating-linear-gradient(135deg, var(--lost) 0 2.5px, var(--lost-pale) 2.5px 4px);
}

.pip[data-pip="lost_earlier"] {
  background: var(--lost-pale);
  box-shadow: inset 0 -2px 0 var(--lost);
}

.pip[data-pip="padded"] {
  background: var(--padded-pale);
  box-shadow: inset 0 0 0 2px var(--padded);
}

.legend {
  display: flex;
  flex-wrap: wrap;
  gap: 0.25rem 1.1rem;
  margin: 0;
  padding: 0;
  list-style: none;
  font-size: 0.78rem;
  color: var(--muted-foreground);
}
.legend li { display: flex; align-items: center; gap: 0.35rem; margin: 0; }
