.form-dialog { width: min(38rem, calc(100vw - 1.5rem)); max-width: none; }
form { display: grid; grid-template-columns: minmax(0, 1fr); gap: 0.9rem; max-width: none; }
h2 { margin: 0; font-size: 1.4rem; }
.alert { margin: 0; }

form :global(.fields) {
  display: grid;
  grid-template-columns: repeat(auto-fit, minmax(var(--least, 13rem), 1fr));
  gap: 0.75rem;
  align-items: start;
}

form :global(select) { width: 100%; min-width: 0; }
