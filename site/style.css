@import "stet/look";

@palette { color: #1f5c5a; gray: warm }

:root {
  --radius: 6px;
  --font-heading: "Iowan Old Style", "Palatino Linotype", Palatino, Georgia, "Liberation Serif", serif;
  --font-code: ui-monospace, "SF Mono", Menlo, Consolas, "Liberation Mono", monospace;

  /* Each color means one thing wherever it's used. */
  --held: light-dark(#2b6a66, #6fb9b1);
  --added: light-dark(#3f7fd0, #7fb0f0);
  --added-text: light-dark(#1f5aa6, #9cc3f5);
  --lost: light-dark(#c2452f, #ee7c66);
  --lost-pale: light-dark(#f6dcd4, #4d2a24);
  --lost-text: light-dark(#a93320, #f39a88);
  --padded: light-dark(#d6950b, #e9b445);
  --padded-pale: light-dark(#fcefc9, #43351a);
  --padded-text: light-dark(#7a5200, #f1c869);
  --unique: light-dark(#6b3fa0, #c5a6f0);
  --rail: light-dark(#c9c0ae, #575145);
  --paper: light-dark(#f7f3ea, #1f1d19);
}

h2, h3 { font-family: var(--font-heading); }

.app { display: flex; flex-direction: column; height: 100dvh; }
.app > main { flex: 1; min-height: 0; }
.screen { height: 100%; margin: 0; padding: 0; overflow-y: auto; }

/* Every screen but the outline is read from top to bottom. */
.reading-room {
  display: grid;
  grid-template-columns: minmax(0, 1fr);
  gap: 1.25rem;
  max-width: 80rem;
  margin-inline: auto;
  padding: 1.75rem 1.25rem 4rem;
}

.reading-room > header {
  display: flex;
  flex-wrap: wrap;
  align-items: center;
  justify-content: space-between;
  gap: 0.75rem;
}

.reading-room > header h2 { margin: 0; font-size: 1.7rem; }
.reading-room > header p { max-width: 46rem; margin: 0.2rem 0 0; color: var(--muted-foreground); }

.segmented .is-trouble[aria-pressed="true"] {
  color: var(--background);
  background: var(--lost-text);
}

@media print {
  .app, .screen { height: auto; overflow: visible; }
}
